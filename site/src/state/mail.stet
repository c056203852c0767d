// Sends and receives a link, which carries all that the notation holds of a tune.
import browser
import router
import widgets/toasts
import ../music/notation
import ../music/tune { Tune }
import ./copier { Copier }
import ./desk
import ./drawer

// A link's tune, while the person is asked whether it may replace their changes.
pub var waiting: Tune? = none

pub action copy_link() {
  skip if running

  // Neither a space nor a second # would survive in an address.
  packed = notation.write(desk.tune).replace(" ", "_").replace("#", "~")
  link = "{window.location.origin}{window.location.pathname}#{packed}_end"
  if await Copier.write(link) is :copied {
    toasts.show("The link is copied, with your glue in it.", kind: :success)
  } else {
    toasts.show("This browser wouldn't copy the link.", kind: :error)
  }
}

// A link's tune has an envelope of its own, so that it never replaces the person's own tune.
pub fn receive(fragment: Str) {
  @waiting = none
  if fragment.is_empty() { return }

  // A link that has been cut short could still read as a tune, so a whole one says where it ends.
  packed = fragment.strip_suffix("_end") else ""
  tune = notation.parse(packed.replace("_", " ").replace("~", "#")) else {
    toasts.show("The tune in this link can't be read.", kind: :error)
    return drop_link()
  }

  desk.open(:received)
  if would_lose_changes(tune) { @waiting = tune } else { accept(tune) }
}

fn would_lose_changes(incoming: Tune) -> Bool {
  replaceable = [Tune {}, incoming, drawer.last_link() else Tune {}]
  not replaceable.any(tune => desk.tune.matches_but_for_tempo(tune))
}

pub fn accept(tune: Tune) {
  desk.rewrite(tune)
  desk.set_writing(tune.notes.is_empty())
  drawer.remember_link(tune)
  drop_link()
}

// Otherwise a reload would open the link again.
pub fn drop_link() { router.replace("/") }
