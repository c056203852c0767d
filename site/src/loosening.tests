import test_tabs { BrowserTab, css, open_tab }
import ./helpers { SilentSpeaker, click_each, open_tune, send_to_friend, stuck }
import ./sound/speaker { Speaker }

with test_tabs, Speaker = SilentSpeaker {}

// The name of each level after the dry one, and the stamps that are stuck there.
fn rises(tab: BrowserTab) -> List<Text> {
  var seen = List<Text>()
  tab.type("Water level", "0")
  while not tab.is_disabled("Raise the water") {
    tab.click("Raise the water")
    seen.push("{tab.texts(css(".gauge strong"))[0]}: {stuck(tab)}")
  }

  seen
}

fn loosen(tab: BrowserTab, stamp: Str) { click_each(tab, [stamp, "Loosen it"]) }

fn is_told(tab: BrowserTab, words: Str) -> Bool { tab.has_text(css("#verdict"), words) }

test "a loosened note keeps its points and loses its grip, until it's pressed back" {
  tab = open_tune("4/4 (C) E4:2 G4:2 (F) A4:2 F4:2 (C) C5:1")
  loosen(tab, "Stamp 3, A4")
  expect rises(tab) == ["Level 1: E2 G2 F4 C4", "Skeleton: E4 F4 C4"]
  expect tab.is_visible("Stamp 3, A4, floating, loosened")
  expect tab.texts(css("#verdict h2")) == ["Loosened note A4 in bar 2"]
  expect tab.texts(css("#verdict dt"))[3..] == ["You loosened it", "Grip"]
  expect tab.texts(css("#verdict dd")) == ["+4", "+5", "+8", "−17", "0"]
  expect tab.texts(css("#verdict p")) == [
    "You loosened it, so it has no grip. It floated off at level 1, and F4 has taken its place.",
  ]
  tab.click("Press it back")
  expect rises(tab) == ["Skeleton: E4 A4 C4"] and tab.count(css(".loosened")) == 0
}

test "L loosens a note that has its bar to itself, and its chord washes out" {
  tab = open_tune("4/4 (C) G4:1 (F) A4:1 (C) G4:1")
  tab.press("l")
  expect tab.is_visible("There's nothing to soak off")
  tab.click("Stamp 2, A4")
  tab.press("l")
  expect rises(tab) == ["Skeleton: G8 G4"] and tab.texts(css(".washed b")) == ["F"]
  tab.press("l")
  expect stuck(tab) == "G4 A4 G4"
}

test "a loosened note's chord stays if another note was written over it" {
  tab = open_tune("4/4 (C) E4:1 (G) D4:1? B3:1 (C) C4:1")
  expect rises(tab) == ["Skeleton: E8 B4 C4"] and tab.count(css(".washed")) == 0
  expect tab.is_visible("This rise lifted 1 loosened note.")
}

test "a loosened note leaves with the passing notes" {
  tab = open_tune("4/4 (C) C4:4 D4:4 E4:2 (G) B4:2 G4:2 (C) C5:1")
  loosen(tab, "Stamp 4, B4")
  expect rises(tab) == ["Level 1: C2 E2 G4 C4", "Skeleton: C4 G4 C4"]
}

test "the water stays at the skeleton, though loosening and pressing back change its level" {
  tab = open_tune("4/4 (C) E4:2 G4:2 (F) A4:2 F4:2 (C) C5:1")
  tab.click("Raise the water")
  loosen(tab, "Stamp 3, A4")
  expect tab.value("Water level") == "2" and stuck(tab) == "E4 F4 C4"
  tab.click("Press it back")
  expect tab.value("Water level") == "1" and stuck(tab) == "E4 A4 C4"
}

test "a loosened opening is in the skeleton, but isn't its phrase's head" {
  tab = open_tune("4/4 key=C (C) C4:1 E4:1 (G7) D4:1 (C) C4:1")
  expect tab.texts(css(".degree-row b")) == ["1 2 1"]
  loosen(tab, "Stamp 1, C4")
  expect tab.is_visible("Stamp 1, C4, loosened") and is_told(tab, "the tune needs an opening")
  expect rises(tab) == ["Backbone: E8 D4 C4"] and tab.texts(css(".degree-row b")) == ["3 2 1"]
}

test "if the whole first region is loosened, the note with most points stays" {
  tab = open_tune("4/4 (C) F4:4 C4:2. (F) A4:1")
  for stamp in ["Stamp 1, F4", "Stamp 2, C4"] { loosen(tab, stamp) }
  expect rises(tab) == ["Skeleton: C4 A4"] and tab.is_visible("Stamp 2, C4, loosened")
  expect is_told(tab, "It stays in the skeleton, since the tune needs an opening.")
}

test "a loosened approach note stays for as long as the tune has a key" {
  tab = open_tune("4/4 key=C (C) E4:1 (G7) G4:2 D4:2 (C) C4:1")
  loosen(tab, "Stamp 3, D4")
  expect tab.texts(css("#verdict h2")) == ["Approach note D4 in bar 2"]
  expect is_told(tab, "You loosened it, but it's a cadence note, so it stays")
  expect rises(tab) == ["Skeleton: E4 D4 C4"]
  tab.click("Edit the tune")
  tab.type("Key", "No key")
  tab.click("Soak it")
  expect tab.is_visible("Stamp 3, D4, loosened") and rises(tab) == ["Skeleton: E4 G4 C4"]
}

test "loosening and glue replace each other, in one step of Undo" {
  tab = open_tune("4/4 (C) G4:1 (F) A4:1 (C) G4:1")
  click_each(tab, ["Stamp 2, A4", "Glue it down", "Loosen it"])
  expect tab.texts(css(".loosened b")) == ["A"] and tab.count(css(".glued")) == 0
  click_each(tab, ["Edit the tune", "Undo", "Soak it"])
  expect tab.texts(css(".glued b")) == ["A"] and tab.count(css(".loosened")) == 0
  click_each(tab, ["Stamp 2, A4, glued", "Loosen it", "Glue it down"])
  expect tab.texts(css(".glued b")) == ["A"] and tab.count(css(".loosened")) == 0
}

test "a rest can't be loosened, and L leaves it its glue" {
  tab = open_tune("4/4 C4:2 r:2!")
  tab.click("Stamp 2, rest, glued")
  expect tab.is_visible("Peel the glue off") and not tab.is_visible("Loosen it")
  tab.press("l")
  expect tab.is_visible("Stamp 2, rest, glued")

  // It wasn't a step either, so Undo goes back to before the link.
  click_each(tab, ["Edit the tune", "Undo"])
  expect stuck(tab) == ""
}

test "loosening survives a reload and a link, and is worth a question before it's erased" {
  set_time_limit(120s)
  var tab = open_tab("/")
  tab.type("Envelope", "Ode to Joy")
  loosen(tab, "Stamp 1, F♯4")
  click_each(tab, ["Edit the tune", "Restore the original", "Keep mine"])
  click_each(tab, ["Clear", "Keep mine", "Soak it"])
  for moment in ["loosened", "reloaded", "sent"] {
    if moment == "reloaded" { tab.reload() }
    if moment == "sent" { tab = send_to_friend(tab) }
    click_each(tab, ["Raise the water", "Stamp 1, F♯4, floating, loosened"])
    expect is_told(tab, "It floated off at level 1, and F♯4 has taken its place.")
    expect stuck(tab).starts_with("F♯3 A1 ") and tab.is_visible("Stamp 2, F♯4")
  }
}

test "loosening moves with its note" {
  tab = open_tune("4/4 C4:2 E4:2? G4:2")
  click_each(tab, ["Edit the tune", "Stamp 1, C4", "Remove", "Higher", "Longer", "D4"])
  expect stuck(tab) == "D1 F3 G2" and tab.texts(css(".loosened b")) == ["F"]
}
