// The postmarks and the empty circles that take chords in the editor.
import test_tabs { BrowserTab, css }
import ./helpers { SilentSpeaker, open_tune, stored_tunes }
import ./music/editing { pickups_for }
import ./music/rhythm { Meter }
import ./sound/speaker { Speaker }

with test_tabs, Speaker = SilentSpeaker {}

// This fails if anything else is at that point.
fn click_middle(tab: BrowserTab, target: Str) {
  box = tab.bounding_box(target)
  tab.point_at(target, box.width / 2.0, box.height / 2.0)
  tab.pointer_down()
  tab.pointer_up()
}

test "a chord and the empty circle a sixteenth after it can each be clicked" {
  tab = open_tune("4/4 (C) C4:1 (G) D4:1 (C) C4:1")
  tab.click("Edit the tune")
  tab.type("Pickup", "Pickup: sixteenth")
  click_middle(tab, "G chord at bar 1, beat 4")
  tab.click("Root F")
  expect tab.texts(css(".postmark")) == ["C", "F", "C"]
  click_middle(tab, "Add a chord at bar 2, beat 1")
  tab.click("Root A")
  expect tab.texts(css(".postmark")) == ["C", "F", "A", "C"]
  expect stored_tunes(tab)?.contains("(C) C4:1 (F) (A+1) D4:1 (C) C4:1") == true
}

// How many of the slots have another of the envelope's buttons over or under their middle.
fn crowded_slots(tab: BrowserTab) -> Int {
  buttons = tab.bounding_boxes(css(".lane button"))
  tab.bounding_boxes(css(".slot > button")).count(slot => {
    (x, y) = (slot.x + slot.width / 2.0, slot.y + slot.height / 2.0)
    buttons.count(it => it.x <= x <= it.x + it.width and it.y <= y <= it.y + it.height) != 1
  })
}

test "in any meter and with any pickup, each slot has its middle to itself" {
  set_time_limit(120s)

  // The widest label there is, on every bar of 4/4, and then on four sixteenths in a row.
  tab = open_tune(
    each(
      "4/4 key=D# (Gbmaj7) C4:1 (Gbmaj7) D4:1 (Gbmaj7) C4:1",
      "4/4 key=D# C4:1 (Gbmaj7) (Gbmaj7+1) (Gbmaj7+2) (Gbmaj7+3) D4:1",
    )
  )

  // 1216 pixels is where an envelope is squeezed most.
  tab.resize(each(360, 1216), 800)
  tab.click("Edit the tune")
  for meter in Meter.all {
    tab.type("Meter", "{meter.label} time")
    for pickup in pickups_for(meter).map(it => "Pickup: {it.label}") + ["No pickup"] {
      tab.type("Pickup", pickup)
      expect crowded_slots(tab) == 0
    }
  }
}
