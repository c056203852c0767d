import router
import widgets/dialog
import widgets/toasts
import widgets/tooltips
import ./rules/erasure { erased }
import ./sound/speaker { Speaker }
import ./sound/synth { Synth }
import ./views/editor { Editor }
import ./views/link_question { LinkQuestion }
import ./views/rack { Rack }
import ./state/copier { BrowserCopier, Copier }
import ./state/desk
import ./state/drawer
import ./views/toolbar { Toolbar }
import ./views/transport { PlayButton, SoundControls }
import ./state/mail
import ./state/shortcuts
import ./views/basin { Basin }
import ./views/verdict { VerdictCard }
import ./views/water { WaterControls }

with Speaker = Synth {}, Copier = BrowserCopier {}

// Without a yes, Clear and Restore erase only an empty envelope or what the page came with.
claim before erased(_, choice, tune) {
  original = choice.original()
  dialog.confirm returned true
    or (tune.notes.is_empty() and tune.chords.is_empty())
    or (tune.notes == original.notes
      and tune.chords == original.chords
      and tune.bars == original.bars
      and tune.key == original.key)
}

task reopen { desk.open(drawer.last_choice()) }

task open_links {
  restart on router.fragment()

  mail.receive(router.fragment())
}

view Page() {
  <main class="light" on.keydown={shortcuts.press(event)}>
    <header>
      <hgroup>
        <h1>"Soaking a Melody Apart"</h1>
        <p>"Raise the water, and the decorations float off until only the skeleton is left."</p>
      </hgroup>
      <Toolbar/>
    </header>
    <Basin/>
    if desk.is_writing { <Editor/> }
    <PlayButton/>
    if not desk.is_writing { <WaterControls/> }
    <SoundControls/>
    if not desk.is_writing { <div class="sheets"><VerdictCard/><Rack/></div> }
    <LinkQuestion/>
    <dialog.ConfirmDialog/>
    <tooltips.Tooltips/>
    <toasts.ToastList/>
  </main>
}
