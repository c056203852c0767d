import test_tabs { css, open_tab }
import ./helpers { SilentSpeaker, click_each, open_own_tune, open_tune, store_tune, stuck }
import ./sound/speaker { Speaker }

with test_tabs, Speaker = SilentSpeaker {}

test "a tune can be written, kept and soaked" {
  tab = open_own_tune()
  expect tab.is_disabled("Play") and tab.is_disabled("Remove") and tab.is_disabled("Soak it")
  click_each(tab, ["C4", "D4", "dotted quarter note", "E4", "eighth note", "Add a rest"])
  tab.reload()
  expect stuck(tab) == "C1 D1 E1½ –½"
  tab.click("Raise the water")
  expect stuck(tab) == "C2 E1½ –½"
}

test "edits go to the tapped stamp, and new stamps in front of it" {
  tab = open_own_tune()
  click_each(tab, ["C4", "G4", "Stamp 2, G4", "D4", "E4", "Higher", "Longer"])
  expect stuck(tab) == "C1 D1 E1 G♯1½"
  click_each(tab, ["Stamp 2, D4", "Remove", "Spell with flats", "Lower", "Shorter"])
  expect stuck(tab) == "C1 E♭¾ G♯1½"
  click_each(tab, ["Go to the end", "B♭4"])
  expect stuck(tab) == "C1 E♭¾ G♯1½ B♭1"
}

test "the meter and the pickup change the verdict" {
  tab = open_own_tune()
  click_each(tab, ["G4", "C5", "E5", "G5", "D5"])
  tab.type("Meter", "3/4 time")
  tab.type("Pickup", "Pickup: quarter")
  click_each(tab, ["Soak it", "Raise the water"])
  expect stuck(tab) == "G1 C3 D1"
}

test "a full envelope says so" {
  tab = open_tab("/")
  store_tune(tab, "disguise", "4/4" + " C4:8".repeat(199))
  click_each(tab, ["Edit the tune", "D4", "E4"])
  expect tab.count(css(".stamp")) == 200
  expect tab.is_visible("An envelope holds 200 stamps at most.")
}

test "a chord changes which note is left, and can be changed and removed" {
  tab = open_own_tune()
  click_each(tab, ["E4", "D4", "Add a chord at bar 1, beat 1", "Root A", "Minor", "Done"])
  click_each(tab, ["Soak it", "Raise the water"])
  expect tab.texts(css(".postmark")) == ["Am"] and stuck(tab) == "E2"
  click_each(tab, ["Edit the tune", "Am chord at bar 1, beat 1", "Root E", "Done"])
  click_each(tab, ["Em chord at bar 1, beat 1", "Remove the chord", "Soak it", "Raise the water"])
  expect tab.count(css(".postmark")) == 0 and stuck(tab) == "D2"
}

test "a passing note's own postmark washes out with it" {
  tab = open_own_tune()
  click_each(tab, ["C4", "D4", "E4"])
  for (beat, root) in [(1, "C"), (2, "G"), (3, "A")] {
    click_each(tab, ["Add a chord at bar 1, beat {beat}", "Root {root}", "Done"])
  }

  click_each(tab, ["Soak it", "Raise the water"])
  expect tab.texts(css(".washed")) == ["G"] and stuck(tab) == "C2 E1"
}

test "a tune that's already a skeleton says why the water won't rise" {
  tab = open_own_tune()
  click_each(tab, ["whole note", "C4", "G4", "Soak it"])
  expect tab.is_disabled("Raise the water") and tab.is_visible("There's nothing to soak off")
}

test "shortening a tune hides its later chords, and they come back as it grows" {
  tab = open_tune("4/4 (C) C4:1 (F) F4:1 (G) G4:1 (C) E4:1 (Am) A4:1 (Dm) F4:1")
  click_each(tab, ["Edit the tune", "Remove", "Remove", "Remove", "Remove"])
  expect tab.texts(css(".postmark")) == ["C", "F", "G", "C"]
  tab.click("Soak it")
  expect tab.texts(css(".postmark")) == ["C", "F"]
  click_each(tab, ["Edit the tune", "whole note", "C4", "C4", "C4", "C4"])
  expect tab.texts(css(".postmark")) == ["C", "F", "G", "C", "Am", "Dm"]
}
