// What the page says of a tapped stamp.
import test_tabs { css, open_tab }
import ./helpers { SilentSpeaker, open_tune }
import ./sound/speaker { Speaker }

with test_tabs, Speaker = SilentSpeaker {}

test "tapping a floating stamp explains why it left, and marks the notes that it connected" {
  tab = open_tab("/")
  tab.click("Raise the water")
  tab.click("Stamp 8, B4, floating")
  expect tab.texts(css("#verdict h2")) == ["Passing note B4 in bar 3"]
  expect tab.texts(css("#verdict p")) == [
    "It merely fills in the steps from A4 to C5. It floated off at level 1, and A4 has taken its place.",
  ]
  expect tab.texts(css("#verdict dt"))[2..] == ["Outside the F chord", "Merely passes", "Grip"]
  expect tab.texts(css("#verdict dd")) == ["+2", "+2", "+0", "−4", "0"]
  expect tab.texts(css(".served b")) == ["A", "C"]
  tab.click("Stamp 8, B4, floating")
  expect tab.is_visible("Why did they leave?") and tab.count(css(".served")) == 0
}

test "a verdict that's no longer true says when it was" {
  tab = open_tune("4/4 (C) C4:2 (G) D4:8 B4:8 (C) E4:2")
  tab.type("Water level", "2")
  tab.click("Stamp 2, D4, floating")
  expect tab.texts(css("#verdict .total dd")) == ["0"]
  tab.click("Stamp 3, B4, floating")
  expect tab.texts(css("#verdict .total dd")) == ["12"]
  expect tab.has_text(css("#verdict"), "D4 holds on more firmly")
  expect tab.texts(css("#verdict .dateline")) == ["As things stood while the envelope was dry:"]
}

test "every floating stamp's verdict names a level where it's stuck with just that sum" {
  set_time_limit(120s)
  tab = open_tune("4/4 (C) C4:8 D4:8 E4:4 G4:8 A4:8 G4:4 C5:1")
  datelines = ["while the envelope was dry", "at level 1", "at level 2", "at level 3"]
  for stamp in ["Stamp 2, D4", "Stamp 3, E4", "Stamp 4, G4", "Stamp 5, A4", "Stamp 6, G4"] {
    tab.type("Water level", "4")
    tab.click("{stamp}, floating")
    (dateline, sum) = (tab.texts(css("#verdict .dateline")), tab.texts(css("#verdict dl div")))
    named = datelines.find_where(it => dateline == ["As things stood {it}:"])
    expect named is not none
    tab.type("Water level", "{named else 0}")
    expect tab.is_visible(stamp) and tab.texts(css("#verdict dl div")) == sum
    expect tab.count(css("#verdict .dateline")) == 0
  }
}

test "a glued rest is told that it has hardly any grip of its own" {
  tab = open_tune("4/4 C4:2 r:2!")
  tab.click("Stamp 2, rest, glued")
  expect tab.texts(css("#verdict h2, #verdict p")) == [
    "Rest in bar 1",
    "It's only a breath, so it has hardly any grip. Your glue holds it down, however deep the water gets.",
  ]
  expect tab.texts(css("#verdict dt")) == ["Is silent", "Grip without your glue"]
  expect tab.texts(css("#verdict dd")) == ["+1", "1"]
}
