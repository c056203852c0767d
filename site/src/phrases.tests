import test_tabs { css }
import ./helpers {
  SilentSpeaker, analysis, cadences, click_each, degree_row, open_tune, send_to_friend, soak_to,
  stuck,
}
import ./sound/speaker { Speaker }

with test_tabs, Speaker = SilentSpeaker {}

test "3 2 1 keeps its cadence just while it has a key" {
  tab = open_tune("4/4 key=C (C) E4:2 (G7) D4:2 (C) C4:1")
  expect analysis(tab) == ["3 2 1", "I V7 I"] and cadences(tab) == ["Perfect authentic"]
  expect tab.is_disabled("Raise the water")
  tab.click("Stamp 2, D4")
  expect tab.texts(css("#verdict h2, #verdict p")) == [
    "Approach note D4 in bar 1",
    "It approaches its phrase's closing note, in a perfect authentic cadence. It's a cadence note, so it stays, however deep the water gets.",
  ]
  tab.click("Edit the tune")
  tab.type("Key", "No key")
  click_each(tab, ["Soak it", "Raise the water"])
  expect stuck(tab) == "E4 C4" and tab.texts(css(".washed")) == ["G7"]
  expect tab.count(css(".phrase")) == 0
  click_each(tab, ["Edit the tune", "Undo"])
  expect tab.value("Key") == "C major" and cadences(tab) == ["Perfect authentic"]
}

test "a note can be marked while soaking or writing, and the marks are saved and linked" {
  tab = open_tune("4/4 key=F (F) A4:2 (C7) G4:2 (Dm) F4:1 (Bb) A#4:1 (F) A4:1 (C) G4:1 (F) A4:1")
  click_each(tab, ["Stamp 3, F4", "Mark as closing note"])
  click_each(tab, ["Edit the tune", "Stamp 5, A4", "Mark as closing note"])
  tab.reload()
  for reader in [tab, send_to_friend(tab)] {
    expect analysis(reader) == ["3 2 1 4 3 2 3", "I V7 vi IV I V I"]
    expect cadences(reader) == ["Deceptive", "Plagal", "Imperfect authentic"]
  }
}

test "a phrase with no cadence still shows where it ends" {
  tab = open_tune("4/4 key=C (Cmaj7) G#4:4; (Dm7) Ab4:4 (Bdim) B4:4 (Bb) Bb4:4")
  expect analysis(tab) == ["♯5 ♭6 7 ♭7", "Imaj7 ii7 vii° ♭VII"] and cadences(tab) == []
  expect tab.attribute(css("[aria-label='Phrase 2, to stamp 4']"), "style")
    == "left: 25%; width: 75%;"
}

test "a mark moves with its note, survives No key, and is one step of Undo" {
  tab = open_tune("4/4 key=C C4:4 D4:4; E4:4")
  click_each(tab, ["Edit the tune", "Stamp 2, D4", "G4", "Higher", "Longer"])
  tab.type("Key", "No key")
  tab.reload()
  tab.click("Edit the tune")
  expect tab.is_disabled("Mark as closing note") and tab.is_visible("Phrases need a key.")
  tab.type("Key", "G major")
  expect tab.is_visible(css("[aria-label='Phrase 1, to stamp 3']"))
  click_each(tab, ["Stamp 3, D♯4", "Unmark as closing note"])
  expect tab.count(css(".phrase")) == 1
  tab.click("Undo")
  expect tab.count(css(".phrase")) == 2
}

test "a rest can't be marked, and the last note closes a phrase even when it's unmarked" {
  tab = open_tune("4/4 key=C C4:4 D4:4; r:4")
  click_each(tab, ["Stamp 2, D4", "Unmark as closing note"])
  expect tab.texts(css("#verdict h2")) == ["Closing note D4 in bar 1"]
  expect tab.is_visible("Mark as closing note") and tab.is_visible("The last note is always one.")
  tab.click("Stamp 3, rest")
  expect not tab.is_visible("Mark as closing note")
  click_each(tab, ["Edit the tune", "Stamp 3, rest"])
  expect tab.is_disabled("Mark as closing note")
}

test "a cadence survives writing its chords again, however they're spelled" {
  (tune, cadence, approach, stamps, degrees, numerals) = each(
    (
      "key=C (C) E4:1 (G7) D4:1 (C) C4:1 (C) C4:1",
      "Perfect authentic",
      "D4",
      "E4 D8 C4",
      "C major: 3 2 1",
      "I V7 I",
    ),
    (
      "key=F (F) A4:1 (Bb) D5:1 (A#) r:1 (F) C5:1 (F) A4:1",
      "Plagal",
      "D5",
      "A4 D12 A4",
      "F major: 3 6 3",
      "I IV I",
    ),
  )
  tab = open_tune("4/4 {tune}")
  expect cadences(tab) == [cadence]
  soak_to(tab, "Backbone")
  expect stuck(tab) == stamps and degree_row(tab) == "The backbone in {degrees}"
  expect tab.texts(css(".postmark:not(.washed) .numeral")).join(" ") == numerals
  tab.click("Stamp 2, {approach}")
  expect tab.texts(css("#verdict h2")) == ["Approach note {approach} in bar 2"]
}

test "a pushed note closes its phrase, in a tune that's also glued and loosened" {
  first = "(Gm) D5:4 C5:4 A#4:4 (D7) A4:4! F#4:4. (Eb+2) G4:2.;"
  tab = open_tune("3/4 key=Gm {first} r:8 (Cm) D#5:4? C5:2 (Cm) G4:2. (Gm) A#4:2.")
  expect tab.texts(css(".rack small")) == ["11", "9", "8", "6"]
  soak_to(tab, "Skeleton")
  expect tab.is_disabled("Raise the water") and stuck(tab) == "D3 A2½ G3½ C3 G3 A♯3"
  expect tab.texts(css(".floating b")) == ["C", "A♯", "F♯", "–", "D♯"]
  expect degree_row(tab) == "The skeleton in G minor: 5 2 1 | 4 1 3"
  expect cadences(tab) == ["Deceptive", "Plagal"] and tab.count(css(".washed")) == 0
  tab.click("Stamp 6, G4")
  expect tab.texts(css("#verdict h2")) == ["Closing note G4 in bar 3"]
  expect tab.has_text(css("#verdict"), "comes an eighth early")
  expect tab.texts(css("#verdict dt"))
    == ["Has grown to 14 sixteenths", "On the downbeat", "In the E♭ chord", "Grip"]
  expect tab.texts(css("#verdict dd")) == ["+4", "+5", "+8", "17"]
}

test "a short phrase's cadence has a short label, and cadence notes can leave nothing to soak off" {
  tab = open_tune("4/4 key=C (C) E4:4 (G) D4:4; (C) E4:2 (G7) D4:1 (C) C4:1")
  expect tab.texts(css(".cadence")) == ["Half", "Perfect authentic cadence"]
  expect tab.texts(css("#verdict h2, #verdict p"))[..2] == [
    "There's nothing to soak off",
    "Every stamp is either glued down, a cadence note, or the main note of its bar and chord.",
  ]
}
