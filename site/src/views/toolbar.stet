import ../music/samples { Choice }
import ../state/desk

pub view Toolbar() {
  <div class="row">
    <select aria-label="Envelope" value={desk.choice} on.change={desk.open(value)}>
      for choice in Choice.all {
        <option value={choice.name}>{choice.title}</option>
      }
    </select>
  </div>
}
