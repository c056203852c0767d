import test_tabs { css, open_blank_tab, open_tab, wait }
import ./helpers {
  SilentSpeaker, analysis, click_each, open_own_tune, store_tune, stored_tunes, stuck,
}
import ./sound/speaker { Speaker }

with test_tabs, Speaker = SilentSpeaker {}

test "glue and tempo stay with their envelope, through a reload" {
  tab = open_tab("/")
  tab.type("Tempo", "70")
  tab.click("Stamp 26, C4")
  tab.click("Glue it down")
  tab.type("Envelope", "Greensleeves")
  tab.reload()
  expect tab.count(css(".stamp")) == 19 and tab.count(css(".glued")) == 0
  tab.type("Envelope", "A tune in disguise")
  expect tab.is_visible("Stamp 26, C4, glued") and tab.is_visible("♩ = 70")
}

test "a change of tempo alone is kept" {
  tab = open_tab("/")
  tab.type("Tempo", "70")
  tab.reload()
  expect tab.is_visible("♩ = 70")
}

test "two tabs keep each other's glue" {
  (first, second) = (open_tab("/"), open_tab("/"))
  first.click("Stamp 2, D4")
  first.click("Glue it down")
  wait(1s)
  second.click("Stamp 4, F4")
  second.click("Glue it down")
  wait(1s)
  expect first.texts(css(".glued b")) == ["D", "F"]
}

test "a change to another envelope, in another tab, doesn't drain the water" {
  (first, second) = (open_tab("/"), open_tab("/"))
  first.type("Water level", "2")
  second.type("Envelope", "Greensleeves")
  second.type("Tempo", "70")
  wait(1s)
  expect first.value("Water level") == "2"
}

test "a saved tune that can't be read gives way to the original" {
  tab = open_tab("/")
  store_tune(tab, "disguise", "4/4 C4:4")
  tab.reload()
  expect tab.count(css(".stamp")) == 1
  if each("the tune", "all that's stored") == "the tune" {
    store_tune(tab, "disguise", "nonsense")
  } else {
    tab.store(:local, "tunes", "[")
  }

  tab.reload()
  expect tab.count(css(".stamp")) == 26
}

test "a tab that slept through another's writing doesn't save its old tune over it" {
  tab = open_tab("/")
  store_tune(tab, "disguise", "4/4 C4:4 D4:4", is_heard: false)
  tab.type("Tempo", "70")
  expect tab.is_visible("This tune was changed in another tab, so try that again.")
  tab.reload()
  expect tab.count(css(".stamp")) == 2
}

test "a tune that a later version saved isn't erased by a change of tempo" {
  tab = open_tab("/")
  store_tune(tab, "disguise", "5/4 C4:4 D4:1")
  tab.reload()
  tab.type("Tempo", "70")
  expect stored_tunes(tab)?.contains("5/4 C4:4 D4:1") == true
}

test "no way of changing a tune erases one that this tab hasn't shown" {
  set_time_limit(120s)
  unseen = each("4/4 tempo=96 C4:4 D4:4", "5/4 C4:4 D4:1")
  change =
    each("G4", "Remove", "Clear; Clear it", "Undo", "Redo", "Soak it; Stamp 1, E4; Glue it down")
  tab = open_own_tune()
  click_each(tab, ["E4", "F4", "Undo"])
  store_tune(tab, "own", unseen, is_heard: false)
  click_each(tab, change.split_text("; ").list())
  expect stored_tunes(tab)?.contains(unseen) == true

  // What's on the screen is what has been saved.
  shown = stuck(tab)
  tab.reload()
  expect stuck(tab) == shown
}

test "while storage is full the page says so, and the writing is saved once there's room" {
  tab = open_own_tune()
  tab.click("C4")
  tab.set_storage_full(true)
  click_each(tab, ["D4", "E4"])
  expect tab.is_visible("Your changes couldn't be saved on this device.")
  tab.set_storage_full(false)
  tab.click("F4")
  tab.reload()
  expect stuck(tab) == "C1 D1 E1 F1"
}

test "a save from before unreadable tunes were kept aside still opens, and can be changed" {
  tab = open_blank_tab()
  tab.store(:local, "tunes", `{"by_name":{"disguise":"4/4 C4:4 D4:4!"}}`)
  tab.visit("/")
  expect stuck(tab) == "C1 D1" and tab.is_visible("Stamp 2, D4, glued")
  click_each(tab, ["Edit the tune", "E4"])
  tab.reload()
  expect stuck(tab) == "C1 D1 E1"
}

test "a tune that was saved before there were keys opens whole, with its glue and no key" {
  tab = open_tab("/")
  store_tune(tab, "disguise", "3/4 tempo=80 pickup=4 G4:4 (C) C5:2! r:4")
  tab.reload()
  expect stuck(tab) == "G1 C2 –1" and tab.is_visible("Stamp 2, C5, glued")
  expect tab.texts(css(".postmark")) == ["C"] and analysis(tab) == ["", ""]
}

test "a tune that was saved before there was loosening opens whole, with nothing loosened" {
  tab = open_blank_tab()
  store_tune(tab, "disguise", "4/4 tempo=96 key=G (G) G4:2! B4:2 (D) A4:1; (G) G4:1")
  tab.visit("/")
  expect stuck(tab) == "G2 B2 A4 G4" and tab.count(css(".loosened")) == 0
  expect tab.texts(css(".glued b")) == ["G"] and tab.texts(css(".degree-row b")) == ["1 2 | 1"]
}
