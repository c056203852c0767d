// What's being written or played can be seen, with no scrolling by hand.
import test_tabs { BrowserTab, css, open_tab, wait }
import ./helpers { SilentSpeaker, click_each, link_to, open_own_tune, open_tune, soak_to }
import ./sound/speaker { Speaker }

with test_tabs, Speaker = SilentSpeaker {}

fn is_within_height(tab: BrowserTab, target: Str, height: Int) -> Bool {
  tab.bounding_boxes(target).all(box => 0.0 <= box.y and box.y + box.height <= F64(height))
}

test "on a short phone, the stamps, the circles and the keys are on the screen together" {
  set_time_limit(120s)
  (width, height) = each((390, 664), (360, 640))
  tab = open_tab("/")
  tab.resize(width, height)
  tab.type("Envelope", each("Your own tune", "Ode to Joy"))
  if tab.is_visible("Edit the tune") { tab.click("Edit the tune") }
  for key in ["C4", "E4", "G4"] { tab.tap(key) }
  wait(100ms)
  expect is_within_height(tab, css(".stamp, .slot, .piano"), height)
}

type Opening = own_tune | sample | soaked_sample | another_envelope | empty_link | reload

fn open_editor(tab: BrowserTab, how: Opening) {
  match how {
    :own_tune => tab.type("Envelope", "Your own tune")
    :sample => tab.click("Edit the tune")
    :soaked_sample => {
      soak_to(tab, "Backbone")
      tab.click("Edit the tune")
    }
    :another_envelope => {
      tab.click("Edit the tune")
      tab.scroll_by(css(".basin"), 0.0, -1000.0)
      tab.type("Envelope", "Your own tune")
    }
    :empty_link => {
      soak_to(tab, "Backbone")
      tab.visit(link_to("4/4 key=C"))
    }
    :reload => {
      tab.type("Envelope", "Your own tune")
      tab.reload()
    }
  }
}

test "however the editor opens, it shows the whole envelope with the keys, and goes on doing so" {
  set_time_limit(120s)
  (width, height) = each((360, 640), (412, 785), (641, 640), (1280, 640), (3840, 2160))
  how = each(Opening.all)
  tab = open_tab("/")
  tab.resize(width, height)
  open_editor(tab, how)
  wait(100ms)
  expect is_within_height(tab, css(".envelope, .piano"), height)

  // Letters go to the list of envelopes if that was used with the editor already open.
  before = tab.count(css(".stamp"))
  if how == :another_envelope { tab.click("C4") } else { tab.press("c") }
  click_each(tab, ["E4", "G4"])
  wait(100ms)
  expect tab.count(css(".stamp")) == before + 3
  expect is_within_height(tab, css(".envelope, .piano"), height)
}

fn is_in_basin(tab: BrowserTab, target: Str) -> Bool {
  basin = tab.bounding_box(css(".basin"))
  tab.bounding_boxes(target).all(box => {
    basin.x <= box.x and box.x + box.width <= basin.x + basin.width
  })
}

test "on a phone, the envelope follows the writing" {
  tab = open_own_tune()
  tab.resize(360, 740)
  click_each(tab, ["whole note", "C4", "D4", "E4"])
  wait(1s)
  expect is_in_basin(tab, "Go to the end")
}

test "a new stamp that's wider than the basin shows its end, and the +" {
  tab = open_tune("4/4 C4:16")
  tab.resize(360, 740)
  click_each(tab, ["Edit the tune", "whole note", "E4"])
  (basin, stamp) = (tab.bounding_box(css(".basin")), tab.bounding_box("Stamp 2, E4"))
  expect stamp.width > basin.width and basin.x < stamp.x + stamp.width < basin.x + basin.width
  expect is_in_basin(tab, "Go to the end")
}

test "on a phone, the envelope follows the music" {
  tab = open_tab("/")
  tab.resize(360, 740)
  expect not is_in_basin(tab, "Stamp 10, A4")
  tab.click("Play")
  for _ in 0..30 { wait(100ms) }
  expect is_in_basin(tab, "Stamp 10, A4")
}

test "in a wide window, each new stamp and the + are in the basin" {
  set_time_limit(120s)
  tab = open_own_tune()
  tab.resize(each(2560, 3440), 800)
  for id in 0..30 {
    tab.press("c")
    expect is_in_basin(tab, css("#stamp-{id}, .next-stamp"))
  }
}

test "in a wide window, each stamp is in the basin while it sounds" {
  set_time_limit(120s)

  // Each tune lasts as long as 64 of its shortest note.
  (title, shortest) = each(("Ode to Joy", 238ms), ("Variation I, K. 265", 170ms))
  tab = open_tab("/")
  tab.resize(each(1920, 2560), 800)
  tab.type("Envelope", title)
  tab.click("Play")
  for _ in 0..64 {
    wait(shortest)
    expect is_in_basin(tab, css(".sounding"))
  }
}

// From a phone, through the widths where a short tune is squeezed, to past the page's widest.
const widths = [360, 412, 800, 1216, 1440, 1920, 3840]

test "at any width, a new stamp of any length and the + are in the basin" {
  set_time_limit(120s)
  tab = open_tune("4/4" + " C4:1".repeat(6))
  tab.resize(each(widths), 800)
  tab.click("Edit the tune")

  // The digits choose lengths. A sixteenth doubles each stamp's width, so it comes after the
  // longest.
  for added, length in ["8", "2", "7", "3", "8", "4", "1", "5", "6"] {
    for key in [length, "e"] { tab.press(key) }
    expect is_in_basin(tab, css("#stamp-{6 + added}, .next-stamp"))
  }

  // Far from the end, there's only room for the stamp.
  tab.click("Stamp 6, C4")
  tab.press("g")
  wait(2s)
  expect is_in_basin(tab, css("#stamp-5"))
}

test "at any width, the playhead is in the basin whenever the envelope follows it" {
  set_time_limit(120s)
  tab = open_tune("4/4 tempo=180 C4:16 C4:8." + " E4:2.".repeat(7))
  tab.resize(each(widths), 800)

  // Neither scrolling before Play nor tapping a stamp for a while leaves the playhead behind.
  tab.scroll_by(css("#scroller"), 3000.0, 0.0)
  tab.click("Play")
  for step in 0..48 {
    if step == 2 { click_each(tab, ["Stamp 9, E4", "Stamp 9, E4"]) }
    wait(167ms)
    expect is_in_basin(tab, css(".playhead"))
  }
}

test "scrolling by hand holds until the next page, and another envelope turns back to the playhead" {
  tab = open_tab("/")
  tab.resize(360, 740)
  tab.type("Tempo", "40")
  tab.click("Play")
  wait(500ms)
  tab.scroll_by(css("#scroller"), 3000.0, 0.0)
  wait(1s)
  expect not is_in_basin(tab, css(".playhead"))
  wait(5s)
  expect tab.count(css(".playhead")) == 1 and is_in_basin(tab, css(".playhead"))
  tab.type("Envelope", "Ode to Joy")
  wait(200ms)
  expect tab.count(css(".playhead")) == 1 and is_in_basin(tab, css(".playhead"))
}
