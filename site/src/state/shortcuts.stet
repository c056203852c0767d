// What each key of the computer's keyboard does.
import widgets/shortcuts { Command }
import ../music/pitch { Letter }
import ../music/rhythm { Length }
import ./desk { Travel }
import ./pen { Nudge }
import ./player

pub type Act =
  | play
  | pour(Int)
  | glue
  | loosen
  | add(Letter)
  | rest
  | use(Length)
  | nudge(Nudge)
  | remove
  | travel(Travel)

var listener = shortcuts.Listener()

pub live commands = if desk.is_writing { writing_commands() } else { soaking_commands() }

fn soaking_commands() -> List<Command<Act>> {
  [
    Command { id: Act.play, label: "Play or stop", keys: "p" },
    Command { id: Act.pour(1), label: "Raise the water", keys: "w" },
    Command { id: Act.pour(-1), label: "Lower the water", keys: "s" },
    Command { id: Act.glue, label: "Glue or unglue the tapped stamp", keys: "g" },
    Command { id: Act.loosen, label: "Loosen the tapped note, or press it back", keys: "l" },
  ]
}

fn writing_commands() -> List<Command<Act>> {
  notes = Letter.all.map(it => Command { id: Act.add(it), label: "Add {it.label}", keys: it.name })
  lengths = Length.all.map(it => Command {
    id: Act.use(it),
    label: "Use {it.label} notes",
    keys: "{Int(it) + 1}",
  })

  others: List<Command<Act>> = [
    Command { id: Act.rest, label: "Add a rest", keys: "r" },
    Command { id: Act.nudge(:higher), label: "A semitone higher", keys: "up" },
    Command { id: Act.nudge(:lower), label: "A semitone lower", keys: "down" },
    Command { id: Act.remove, label: "Remove a stamp", keys: "backspace" },
    Command { id: Act.travel(:back), label: "Undo", keys: "mod+z" },
    Command { id: Act.travel(:forward), label: "Redo", keys: "mod+shift+z" },
    Command { id: Act.play, label: "Play or stop", keys: "p" },
  ]

  notes + others + lengths
}

pub fn press(event: KeyEvent) {
  // The question before an erasure is modal, but its keys still reach the page.
  if pen.erase.running { return }
  act = @listener.press(event, @commands.filter(it => not is_meant_for_control(it.id))) else return
  match act {
    :play => player.toggle()
    :pour(levels) => desk.fill_to(desk.depth + levels)
    :glue => desk.toggle_glue()
    :loosen => desk.toggle_loosening()
    :add(letter) => pen.add_nearest(letter)
    :rest => pen.add(none)
    :use(length) => pen.set_length(length)
    :nudge(how) => pen.nudge(how)
    :remove => pen.remove()
    :travel(direction) => desk.travel(direction)
  }
}

// The arrows belong to a slider that has the focus. Someone who types a letter while picking a
// chord doesn't mean a note.
fn is_meant_for_control(act: Act) -> Bool {
  match act {
    :nudge(_) => has_focus("[type=range]") or has_focus("[role=dialog]")
    :add(_) | :rest | :use(_) | :remove => has_focus("[role=dialog]")
    :play | :pour(_) | :glue | :loosen | :travel(_) => false
  }
}

fn has_focus(selector: Str) -> Bool { not Window.find("{selector}:focus-within", "id").is_empty() }
