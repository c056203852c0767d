import test_tabs { BrowserTab, css, open_tab }
import ./sound/score { Part, Tone }
import ./sound/speaker { Speaker }

pub data SilentSpeaker {}

pub SilentSpeaker is Speaker {
  fn now(self) -> F64 { F64(Clock.now().ms()) / 1000.0 }
  fn play(self, _tone: Tone, _start: F64, _seconds: F64) {}
  fn damp(self, _part: Part, _at: F64) {}
  fn hush(self) {}
}

pub fn open_own_tune() -> BrowserTab {
  tab = open_tab("/")
  tab.type("Envelope", "Your own tune")
  tab
}

// This doesn't use the page's own packing, since links that were sent long ago have to open.
pub fn link_to(notation: Str) -> Text { "/#{notation.replace(" ", "_").replace("#", "~")}_end" }

pub fn open_tune(notation: Str) -> BrowserTab { open_tab(link_to(notation)) }

// Saves one envelope's tune as another tab would, and leaves nothing in the others.
pub fn store_tune(tab: BrowserTab, envelope: Str, notation: Str, is_heard: Bool = true) {
  json = `{"by_name":{"` + envelope + `":"` + notation + `"},"unread":[]}`
  tab.store(:local, "tunes", json, is_heard: is_heard)
}

pub fn stored_tunes(tab: BrowserTab) -> Text? { tab.stored(:local, "tunes") }

pub fn click_each(tab: BrowserTab, labels: [Str]) {
  for label in labels { tab.click(label) }
}

// Sets the water by a level's name under "Every level", such as "Skeleton" or "Backbone".
pub fn soak_to(tab: BrowserTab, level: Str) { tab.click(css(".rack button span", text: level)) }

// Copies a link, and opens it in another browser.
pub fn send_to_friend(tab: BrowserTab) -> BrowserTab {
  tab.click("Copy a link")
  link = tab.copied() else ""
  open_tab("/#{link.cut('#').1 else ""}", browser: "friend")
}

// The degrees on the stamps, and the numerals on the postmarks.
pub fn analysis(tab: BrowserTab) -> List<Text> {
  [tab.texts(css(".degree")).join(" "), tab.texts(css(".numeral")).join(" ")]
}

pub fn cadences(tab: BrowserTab) -> List<Text> {
  tab.texts(css(".cadence")).map(name => name.replace(" cadence", ""))
}

// The name and value on each stamp that isn't floating.
pub fn stuck(tab: BrowserTab) -> Text {
  printed = tab.texts(css(".stamp:not(.floating) b, .stamp:not(.floating) small"))
  List.filled_by(printed.size / 2, i => "{printed[2 * i]}{printed[2 * i + 1]}").join(" ")
}

// The line under "Every level" that gives the deepest level's degrees.
pub fn degree_row(tab: BrowserTab) -> Text { tab.texts(css(".degree-row > *")).join(" ") }
