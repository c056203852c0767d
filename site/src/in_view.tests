// What's being written or played can be seen, with no scrolling by hand.
import test_tabs { BrowserTab, css, open_tab, wait }
import ./helpers { SilentSpeaker, click_each }
import ./sound/speaker { Speaker }

with test_tabs, Speaker = SilentSpeaker {}

fn is_within_height(tab: BrowserTab, target: Str, height: Int) -> Bool {
  tab.bounding_boxes(target).all(box => 0.0 <= box.y and box.y + box.height <= F64(height))
}

test "on a short phone, the stamps, the circles and the keys are on the screen together" {
  set_time_limit(120s)
  (width, height) = each((390, 664), (360, 640))
  tab = open_tab("/")
  tab.resize(width, height)
  tab.type("Envelope", each("Your own tune", "Ode to Joy"))
  if tab.is_visible("Edit the tune") { tab.click("Edit the tune") }
  for key in ["C4", "E4", "G4"] { tab.tap(key) }
  wait(100ms)
  expect is_within_height(tab, css(".stamp, .slot, .piano"), height)
}

type Opening = own_tune | sample | soaked_sample | another_envelope | empty_link | reload

fn open_editor(tab: BrowserTab, how: Opening) {
  match how {
    :own_tune => tab.type("Envelope", "Your own tune")
    :sample => tab.click("Edit the tune")
    :soaked_sample => click_each(tab, ["Backbone, 3 stamps", "Edit the tune"])
    :another_envelope => {
      tab.click("Edit the tune")
      tab.scroll_by(css(".basin"), 0.0, -1000.0)
      tab.type("Envelope", "Your own tune")
    }
    :empty_link => {
      tab.click("Backbone, 3 stamps")
      tab.visit("/#4/4_key=C_end")
    }
    :reload => {
      tab.type("Envelope", "Your own tune")
      tab.reload()
    }
  }
}

test "however the editor opens, it shows the whole envelope with the keys, and goes on doing so" {
  set_time_limit(120s)
  (width, height) = each((360, 640), (412, 785), (641, 640), (1280, 640), (3840, 2160))
  how = each(Opening.all)
  tab = open_tab("/")
  tab.resize(width, height)
  open_editor(tab, how)
  wait(100ms)
  expect is_within_height(tab, css(".envelope, .piano"), height)

  // Letters go to the list of envelopes if that was used with the editor already open.
  before = tab.count(css(".stamp"))
  if how == :another_envelope { tab.click("C4") } else { tab.press("c") }
  click_each(tab, ["E4", "G4"])
  wait(100ms)
  expect tab.count(css(".stamp")) == before + 3
  expect is_within_height(tab, css(".envelope, .piano"), height)
}
