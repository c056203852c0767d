import test_tabs { BrowserTab, css, open_tab, wait }
import ./helpers { SilentSpeaker, click_each, open_own_tune, open_tune }
import ./sound/speaker { Speaker }

with test_tabs, Speaker = SilentSpeaker {}

fn is_on_phone(tab: BrowserTab, label: Str) -> Bool { 0.0 <= tab.bounding_box(label).x < 360.0 }

test "soaking and writing both fit a phone" {
  tab = open_tab("/")
  tab.resize(360, 740)
  for label in ["Raise the water", "Stamp 1, C4", "Edit the tune"] {
    tab.click(label)
    expect not tab.overflows_horizontally(css("html"))
  }
}

test "a loosened stamp's verdict and buttons fit a phone, stuck or floating" {
  tab = open_tune("4/4 key=C (C) C4:4 G4:4? E4:2 C4:1")
  tab.resize(360, 740)
  for label in ["Stamp 2, G4, loosened", "Raise the water"] {
    tab.click(label)
    expect tab.texts(css(".loosened b")) == ["G"] and is_on_phone(tab, "Press it back")
    expect not tab.overflows_horizontally(css("html, #verdict"))
  }
}

test "on a phone, the envelope follows the music" {
  tab = open_tab("/")
  tab.resize(360, 740)
  expect not is_on_phone(tab, "Stamp 10, A4")
  tab.click("Play")
  for _ in 0..30 { wait(100ms) }
  expect is_on_phone(tab, "Stamp 10, A4")
}

test "on a phone, the envelope follows the writing" {
  tab = open_own_tune()
  tab.resize(360, 740)
  click_each(tab, ["whole note", "C4", "D4", "E4"])
  wait(1s)
  expect is_on_phone(tab, "Go to the end")
}

test "a long floating stamp's outline tilts with it, and stays close all round" {
  tab = open_tune("4/4 (C) E4:1 D4:1 C4:1")
  click_each(tab, ["Stamp 2, D4", "Raise the water"])
  outer = tab.bounding_box(css(".floating .ring"))
  inner = tab.bounding_box(css(".floating .paper"))
  (left, top) = (inner.x - outer.x, inner.y - outer.y)
  gaps = [left, top, outer.width - inner.width - left, outer.height - inner.height - top]
  expect gaps.all(gap => 2.0 < gap < 6.0)
}
