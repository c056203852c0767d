import test_tabs { css }
import ./helpers { SilentSpeaker, click_each, open_tune, soak_to, stuck }
import ./sound/speaker { Speaker }

with test_tabs, Speaker = SilentSpeaker {}

test "a last note that comes early is its bar's main note, and is drawn where it was written" {
  tab = open_tune("4/4 (G7) D4:4 F4:4 B3:4. (C+2) C4:1 r:8")
  tab.click("Stamp 4, C4")
  expect tab.texts(css("#verdict h2")) == ["Main note C4 in bar 2"]
  expect tab.texts(css("#verdict p")) == [
    "It comes an eighth early, so it's judged as if it began in bar 2, on the downbeat, over the C chord.",
    "Nothing else in its bar and chord is stuck more firmly. It's part of the skeleton.",
  ]
  expect tab.texts(css("#verdict dt"))
    == ["Lasts a whole note", "On the downbeat", "In the C chord", "Ends the tune", "Grip"]
  expect tab.texts(css("#verdict dd")) == ["+4", "+5", "+8", "+4", "21"]
  soak_to(tab, "Skeleton")
  expect stuck(tab) == "D3½ C4½" and tab.is_disabled("Raise the water")
  expect tab.texts(css(".postmark:not(.washed)")) == ["G7", "C"]
  style = tab.attribute("Stamp 4, C4", "style") else ""
  expect style.contains("left: 43.75%;") and style.contains("width: 56.25%;")
}

test "a pushed note's place is taken by the note that now sounds on its downbeat" {
  tab = open_tune("4/4 (C) C4:4 E4:4 G4:4. (F+2) A4:2. r:8 C5:4 (C) E4:1")
  click_each(tab, ["Stamp 6, C5", "Glue it down"])
  tab.type("Water level", "4")
  tab.click("Stamp 4, A4, floating")
  expect stuck(tab) == "C4 C4 E4"
  expect tab.texts(css("#verdict p")) == [
    "It comes an eighth early, so it's judged as if it began in bar 2, on the downbeat, over the F chord.",
    "It belongs to the F chord, but C5 has your glue. It floated off at level 4, and C5 has taken its place.",
  ]
}
