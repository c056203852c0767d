import test_tabs
import ./helpers { SilentSpeaker, analysis, open_tune, send_to_friend, stuck }
import ./sound/speaker { Speaker }

with test_tabs, Speaker = SilentSpeaker {}

test "a key puts degrees on the notes and numerals on the chords, and is saved and linked" {
  tab = open_tune("4/4 (F#m) A4:2 r:4 F4:4 (C#7) G#4:2 (G) G4:2")
  tab.click("Edit the tune")
  expect analysis(tab) == ["", ""] and tab.value("Key") == ""
  tab.type("Key", "F♯ minor")
  expected: List<Text> = ["3 ♯7 2 ♭2", "i V7 ♭II"]
  expect analysis(tab) == expected
  tab.reload()
  expect analysis(tab) == expected and stuck(tab) == "A2 –1 F1 G♯2 G2"
  expect tab.attribute("Stamp 1, A4", "aria-description") == "Degree 3"
  expect analysis(send_to_friend(tab)) == expected
}

test "a link's odd key is shown in the editor, and one Undo brings it back" {
  tab = open_tune("4/4 key=Cb (Gb) Db4:4")
  tab.click("Edit the tune")
  expect tab.value("Key") == "C♭ major"
  tab.type("Key", "No key")
  expect analysis(tab) == ["", ""]
  tab.click("Undo")
  expect analysis(tab) == ["2", "V"] and tab.value("Key") == "C♭ major"
}

test "a minor key's ♯6 and ♯7 go by sound, and other notes outside the scale by their letters" {
  (tune, degrees, numerals) = each(
    ("key=G#m (G#m) D#4:4 F4:4 G4:4 G#4:4", "5 ♯6 ♯7 1", "i"),
    ("key=C#m (Cdim) C4:1 (C#m) C#4:1", "♯7 1", "♯vii° i"),
    ("key=C (C) G#4:2 Ab4:2", "♯5 ♭6", "I"),
  )
  expect analysis(open_tune("4/4 {tune}")) == [degrees, numerals]
}
