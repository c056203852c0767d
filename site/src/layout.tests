import test_tabs { BrowserTab, css, open_tab, wait }
import ./helpers { SilentSpeaker, click_each, open_own_tune }
import ./sound/speaker { Speaker }

with test_tabs, Speaker = SilentSpeaker {}

fn is_on_phone(tab: BrowserTab, label: Str) -> Bool { 0.0 <= tab.bounding_box(label).x < 360.0 }

test "soaking and writing both fit a phone" {
  tab = open_tab("/")
  tab.resize(360, 740)
  for label in ["Raise the water", "Stamp 1, C4", "Edit the tune"] {
    tab.click(label)
    expect not tab.overflows_horizontally(css("html"))
  }
}

test "on a phone, the envelope follows the music" {
  tab = open_tab("/")
  tab.resize(360, 740)
  expect not is_on_phone(tab, "Stamp 10, A4")
  tab.click("Play")
  for _ in 0..30 { wait(100ms) }
  expect is_on_phone(tab, "Stamp 10, A4")
}

test "on a phone, the envelope follows the writing" {
  tab = open_own_tune()
  tab.resize(360, 740)
  click_each(tab, ["whole note", "C4", "D4", "E4"])
  wait(1s)
  expect is_on_phone(tab, "Go to the end")
}
