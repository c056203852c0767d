// What's drawn fits its place. in_view.tests has how the page scrolls.
import test_tabs { css, open_tab }
import ./helpers { SilentSpeaker, click_each, open_tune, soak_to }
import ./sound/speaker { Speaker }

with test_tabs, Speaker = SilentSpeaker {}

test "soaking and writing both fit a phone" {
  tab = open_tab("/")
  tab.resize(360, 740)
  for label in ["Raise the water", "Stamp 1, C4", "Edit the tune"] {
    tab.click(label)
    expect not tab.overflows_horizontally(css("html"))
  }
}

test "a loosened stamp's verdict and buttons fit a phone, stuck or floating" {
  tab = open_tune("4/4 key=C (C) C4:4 G4:4? E4:2 C4:1")
  tab.resize(360, 740)
  for label in ["Stamp 2, G4, loosened", "Raise the water"] {
    tab.click(label)
    expect tab.texts(css(".loosened b")) == ["G"]
    expect 0.0 <= tab.bounding_box("Press it back").x < 360.0
    expect not tab.overflows_horizontally(css("html, #verdict"))
  }
}

test "on a phone, the backbone's degrees fit, and a very long stamp shows its name" {
  tab = open_tune("4/4 key=C E4:1 G4:1 E4:1 G4:1" + " F#4:4;".repeat(20))
  tab.resize(360, 740)
  soak_to(tab, "Backbone")
  expect not tab.overflows_horizontally(css("html, .degree-row"))
  name = tab.bounding_box(css("#stamp-0 b"))
  expect tab.bounding_box("Stamp 1, E4").width > 900.0 and 0.0 < name.x < 344.0 - name.width
}

test "a long floating stamp's outline tilts with it, and stays close all round" {
  tab = open_tune("4/4 (C) E4:1 D4:1 C4:1")
  click_each(tab, ["Stamp 2, D4", "Raise the water"])
  outer = tab.bounding_box(css(".floating .ring"))
  inner = tab.bounding_box(css(".floating .paper"))
  (left, top) = (inner.x - outer.x, inner.y - outer.y)
  gaps = [left, top, outer.width - inner.width - left, outer.height - inner.height - top]
  expect gaps.all(gap => 2.0 < gap < 6.0)
}
