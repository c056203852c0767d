import test_tabs { css, open_tab }
import ./helpers {
  SilentSpeaker, analysis, click_each, link_to, open_tune, send_to_friend, store_tune, stuck,
}
import ./sound/speaker { Speaker }

with test_tabs, Speaker = SilentSpeaker {}

test "a key puts degrees on the notes and numerals on the chords, and is saved and linked" {
  tab = open_tune("4/4 (F#m) A4:2 r:4 F4:4 (C#7) G#4:2 (G) G4:2")
  tab.click("Edit the tune")
  expect analysis(tab) == ["", ""] and tab.value("Key") == ""
  tab.type("Key", "F♯ minor")
  expected: List<Text> = ["3 ♯7 2 ♭2", "i V7 ♭II"]
  expect analysis(tab) == expected
  tab.reload()
  expect analysis(tab) == expected and stuck(tab) == "A2 –1 F1 G♯2 G2"
  expect tab.attribute("Stamp 1, A4", "aria-description") == "Degree 3"
  expect analysis(send_to_friend(tab)) == expected
}

test "a link's odd key is shown in the editor, and one Undo brings it back" {
  tab = open_tune("4/4 key=Cb (Gb) Db4:4")
  tab.click("Edit the tune")
  expect tab.value("Key") == "C♭ major"
  tab.type("Key", "No key")
  expect analysis(tab) == ["", ""]
  tab.click("Undo")
  expect analysis(tab) == ["2", "V"] and tab.value("Key") == "C♭ major"
}

test "a tune that was saved before there were keys opens whole, with its glue and no key" {
  tab = open_tab("/")
  store_tune(tab, "disguise", "3/4 tempo=80 pickup=4 G4:4 (C) C5:2! r:4")
  tab.reload()
  expect stuck(tab) == "G1 C2 –1" and tab.is_visible("Stamp 2, C5, glued")
  expect tab.texts(css(".postmark")) == ["C"] and analysis(tab) == ["", ""]
}

test "a key is work that Clear, Restore and a link all ask about" {
  tab = open_tune("4/4 C4:4")
  tab.click("Edit the tune")
  tab.type("Key", "A minor")
  tab.visit(link_to("4/4 C4:4"))
  tab.click("Keep mine")
  tab.type("Envelope", "Greensleeves")
  tab.click("Edit the tune")
  tab.type("Key", "E minor")
  click_each(tab, ["Clear", "Keep mine", "Restore the original", "Keep mine"])
  expect tab.value("Key") == "E minor"
}
