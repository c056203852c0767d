import test_tabs { css, open_tab }
import ./helpers { SilentSpeaker, click_each, open_own_tune, stuck }
import ./sound/speaker { Speaker }

with test_tabs, Speaker = SilentSpeaker {}

test "a tune can be typed as soon as its envelope is chosen" {
  tab = open_own_tune()
  for key in "a 2 b c up r backspace 6 d e mod+z".split(' ') {
    tab.press(key.replace("mod", "ctrl"))
  }

  expect stuck(tab) == "A1 B½ C♯½ D2" and tab.is_visible("Stamp 4, D5")
}

test "while soaking, the keys move the water and G means glue" {
  tab = open_tab("/")
  for key in ["s", "g", "w", "w", "s", "p"] { tab.press(key) }
  expect tab.texts(css(".gauge p > *")) == ["Level 1", "21 of 26 stuck"] and tab.is_visible("Stop")
  tab.click("Stamp 2, D4, floating")
  tab.press("g")
  expect tab.is_visible("Stamp 2, D4, glued")
}

test "the help lists the keys that work now" {
  tab = open_tab("/")
  tab.click("Keyboard shortcuts")
  expect tab.texts(css("dialog kbd.shortcut")) == ["P", "W", "S", "G", "L"]
}

test "random clicking and typing never breaks the page" {
  set_time_limit(120s)
  tab = open_tab("/")
  tab.type("Envelope", each("A tune in disguise", "Greensleeves", "Your own tune"))
  tab.run_random_steps(30)
  expect tab.count(css(".envelope")) == 1
}

test "the down arrow on the tempo slider slows the tune, and doesn't flatten its last note" {
  tab = open_own_tune()
  tab.click("G4")
  tab.press_in("Tempo", "down")
  expect stuck(tab) == "G1" and tab.value("Tempo") == "95"
}

test "a key that's meant for a control never changes the melody" {
  (control, pressed) = each(
    ("Tempo", "up down down left right home end"),
    ("Meter", "down up 3 6"),
    ("Pickup", "down down up e"),
    ("Key", "down d g up"),
    ("Root A", "a b g r up down down backspace"),
  )
  tab = open_own_tune()
  click_each(tab, ["C4", "G4"])
  if control == "Root A" { tab.click("Add a chord at bar 1, beat 1") }
  for key in pressed.split(' ') {
    tab.press_in(control, key)
    expect stuck(tab) == "C1 G1"
  }

  // The shortcuts work again once the focus has moved on.
  tab.press("escape")
  tab.press_in("Add a rest", "a")
  expect stuck(tab) == "C1 G1 A1"
}
