// The postmarks and the empty circles that take chords in the editor.
import test_tabs { BrowserTab, css }
import ./helpers { SilentSpeaker, open_tune }
import ./sound/speaker { Speaker }

with test_tabs, Speaker = SilentSpeaker {}

// This fails if anything else is at that point.
fn click_middle(tab: BrowserTab, target: Str) {
  box = tab.bounding_box(target)
  tab.point_at(target, box.width / 2.0, box.height / 2.0)
  tab.pointer_down()
  tab.pointer_up()
}

test "a chord and the empty circle a sixteenth after it can each be clicked" {
  tab = open_tune("4/4 (C) C4:1 (G) D4:1 (C) C4:1")
  tab.click("Edit the tune")
  tab.type("Pickup", "Pickup: sixteenth")
  click_middle(tab, "G chord at bar 1, beat 4")
  tab.click("Root F")
  expect tab.texts(css(".postmark")) == ["C", "F", "C"]
  click_middle(tab, "Add a chord at bar 2, beat 1")
  tab.click("Root A")
  expect tab.texts(css(".postmark")) == ["C", "F", "A", "C"]
  expect tab.stored(:local, "tunes")?.contains("(C) C4:1 (F) (A+1) D4:1 (C) C4:1") == true
}
