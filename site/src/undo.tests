import test_tabs { css, open_tab, wait }
import ./helpers {
  SilentSpeaker, click_each, link_to, open_own_tune, open_tune, soak_to, store_tune, stored_tunes,
  stuck,
}
import ./sound/speaker { Speaker }

with test_tabs, Speaker = SilentSpeaker {}

test "Clear stops the music, and can be undone and redone" {
  tab = open_tab("/")
  soak_to(tab, "Skeleton")
  click_each(tab, ["Play", "Stamp 26, C4", "Edit the tune"])
  expect tab.count(css(".floating")) == 0
  tab.click("Clear")
  wait(1s)
  expect tab.count(css(".stamp")) == 0 and tab.is_disabled("Play")
  tab.type("Tempo", "50")
  tab.click("Undo")
  expect tab.count(css(".stamp")) == 26 and tab.is_visible("♩ = 50")
  tab.click("Redo")
  tab.reload()
  expect tab.count(css(".stamp")) == 0
  tab.click("Restore the original")
  expect tab.count(css(".stamp")) == 26
}

test "Undo takes off glue as a step of its own, and forgets a tapped stamp that has gone" {
  tab = open_own_tune()
  click_each(tab, ["C4", "G4", "Soak it", "Stamp 2, G4", "Glue it down", "Edit the tune", "Undo"])
  expect stuck(tab) == "C1 G1" and tab.count(css(".glued")) == 0
  click_each(tab, ["Stamp 2, G4", "Undo", "Higher"])
  expect stuck(tab) == "C♯1"
}

test "Undo never brings in another envelope's tune" {
  tab = open_tab("/")
  click_each(tab, ["Edit the tune", "Remove"])
  expect not tab.is_disabled("Undo")
  tab.type("Envelope", "Your own tune")
  expect tab.is_disabled("Undo")
}

test "undoing Restore brings back the tempo too" {
  tab = open_tab("/")
  tab.type("Tempo", "70")
  click_each(tab, ["Edit the tune", "Remove", "Restore the original", "Restore it", "Undo"])
  expect tab.value("Tempo") == "70"
}

test "Undo puts back all that a step changed, and Redo all that Undo did" {
  set_time_limit(120s)
  tab = open_tune("4/4 tempo=70 (C) C4:4 D4:4!")
  step = each(
    "G4",
    "Longer",
    "Remove",
    "Clear; Clear it",
    "Restore the original; Restore it",
    link_to("3/4 tempo=50 G4:2"),
  )
  if step.starts_with("Restore") {
    store_tune(tab, "greensleeves", "4/4 tempo=70 C4:4")
    tab.type("Envelope", "Greensleeves")
  }

  before = stored_tunes(tab)
  if step.starts_with("/#") {
    tab.visit(step)
    tab.click("Edit the tune")
  } else {
    tab.click("Edit the tune")
    click_each(tab, step.split_text("; ").list())
  }

  after = stored_tunes(tab)
  tab.click("Undo")
  expect after != before and stored_tunes(tab) == before
  tab.click("Redo")
  expect stored_tunes(tab) == after
}

test "a second link can be undone" {
  tab = open_tune("4/4 C4:4")
  tab.visit(link_to("4/4 G4:2"))
  expect stuck(tab) == "G2"
  click_each(tab, ["Edit the tune", "Undo"])
  expect stuck(tab) == "C1"
}

test "Undo can't erase what another tab has written" {
  (first, second) = (open_tab("/"), open_tab("/"))
  click_each(first, ["Edit the tune", "Remove"])
  wait(1s)
  expect not first.is_disabled("Undo")
  click_each(second, ["Edit the tune", "Remove"])
  wait(1s)
  expect first.count(css(".stamp")) == 24 and first.is_disabled("Undo")
}

test "Clear can still be undone after another tab does anything but change this tune" {
  (first, second) = (open_tab("/"), open_tab("/"))
  click_each(first, ["Edit the tune", "Clear", "C4"])
  wait(1s)
  (control, setting) = each(("Envelope", "Greensleeves"), ("Meter", "2/4 time"), ("Tempo", "70"))
  second.click("Edit the tune")
  second.type(control, setting)
  wait(1s)
  expect not first.is_disabled("Undo")
  click_each(first, ["Undo", "Undo"])
  expect first.count(css(".stamp")) == 26
  expect first.value("Tempo") == if control == "Tempo" { "70" } else { "104" }
}
