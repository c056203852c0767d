import icons { Icon }
import ../state/drawer
import ../state/mail
import ./help { ShortcutHelp }
import ../music/samples { Choice }
import ../state/desk

pub view Toolbar() {
  <div class="row">
    <select aria-label="Envelope" value={desk.choice} on.change={desk.open(value)}>
      for choice in Choice.all {
        if choice == :received and desk.choice != choice and not drawer.has(choice) { continue }
        <option value={choice.name}>{choice.title}</option>
      }
    </select>
    <button
      class.primary={desk.is_writing}
      disabled={desk.is_writing and desk.tune.notes.is_empty()}
      on.click={desk.set_writing(not desk.is_writing)}
    >
      if desk.is_writing {
        <Icon name={icons.droplets}/>"Soak it"
      } else {
        <Icon name={icons.pen_line}/>"Edit the tune"
      }
    </button>
    <button
      class="icon"
      aria-label="Copy a link"
      data-tip="Copy a link to this tune"
      on.click={mail.copy_link()}
    >
      <Icon name={icons.link}/>
    </button>
    <ShortcutHelp/>
  </div>
}
