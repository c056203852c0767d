// What's being written or played can be seen, with no scrolling by hand.
import test_tabs { BrowserTab, css, open_tab, wait }
import ./helpers { SilentSpeaker }
import ./sound/speaker { Speaker }

with test_tabs, Speaker = SilentSpeaker {}

fn is_within_height(tab: BrowserTab, target: Str, height: Int) -> Bool {
  tab.bounding_boxes(target).all(box => 0.0 <= box.y and box.y + box.height <= F64(height))
}

test "on a short phone, the stamps, the circles and the keys are on the screen together" {
  set_time_limit(120s)
  (width, height) = each((390, 664), (360, 640))
  tab = open_tab("/")
  tab.resize(width, height)
  tab.type("Envelope", each("Your own tune", "Ode to Joy"))
  if tab.is_visible("Edit the tune") { tab.click("Edit the tune") }
  for key in ["C4", "E4", "G4"] { tab.tap(key) }
  wait(2s)
  expect is_within_height(tab, css(".stamp, .slot, .piano"), height)
}
