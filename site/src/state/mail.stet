// Sends and receives a tune, with its chords and its glue, in a link.
import browser
import router
import widgets/toasts
import ../music/notation
import ./desk

pub action copy_link() {
  skip if running

  // Neither a space nor a second # would survive in an address.
  packed = notation.write(desk.tune).replace(" ", "_").replace("#", "~")
  link = "{window.location.origin}{window.location.pathname}#{packed}_end"
  if await Clipboard.write(link) {
    toasts.show("The link is copied, with your glue in it.", kind: :success)
  } else {
    toasts.show("This browser wouldn't copy the link.", kind: :error)
  }
}

// A link's tune has an envelope of its own, so that it never replaces the person's own tune.
pub fn receive(fragment: Str) {
  if fragment.is_empty() { return }

  // A link that has been cut short could still read as a tune, so a whole one says where it ends.
  packed = fragment.strip_suffix("_end") else ""
  if notation.parse(packed.replace("_", " ").replace("~", "#")) is some(tune) {
    desk.open(:received)
    desk.rewrite(tune)
    desk.set_writing(tune.notes.is_empty())
  } else {
    toasts.show("The tune in this link can't be read.", kind: :error)
  }

  // Otherwise a reload would open the link again, over any changes made since.
  router.replace("/")
}
