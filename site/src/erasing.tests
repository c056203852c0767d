import test_tabs { BrowserTab, css, open_tab, wait }
import ./helpers {
  SilentSpeaker, click_each, link_to, open_own_tune, open_tune, store_tune, stored_tunes, stuck,
}
import ./sound/speaker { Speaker }

with test_tabs, Speaker = SilentSpeaker {}

fn question(tab: BrowserTab) -> List<Text> { tab.texts(css("dialog h2, dialog p")) }

test "Clear asks first, Escape keeps the tune, and a yes is one step of Undo" {
  tab = open_own_tune()
  click_each(tab, ["C4", "E4", "Clear"])
  expect question(tab) == ["Clear this envelope?", "Its 2 stamps would be lost."]
  expect tab.is_focused("Keep mine")
  tab.press("escape")
  expect question(tab) == []
  tab.reload()
  expect stuck(tab) == "C1 E1"
  click_each(tab, ["Edit the tune", "Clear", "Clear it"])
  expect stuck(tab) == ""
  tab.click("Undo")
  expect stuck(tab) == "C1 E1" and tab.is_disabled("Undo")
}

test "Clear leaves the meter, the pickup, the key and the tempo" {
  tab = open_tune("6/8 tempo=70 pickup=8 key=Em B3:8 (Em) E4:4.")
  click_each(tab, ["Edit the tune", "Clear", "Clear it"])
  expect tab.count(css(".stamp, .postmark")) == 0
  expect ["Meter", "Pickup", "Key", "Tempo"].map(control => tab.value(control))
    == ["six_eight", "eighth", "E minor", "70"]
  expect tab.count(css(".vacant")) == 7 and tab.is_visible("Add a chord at bar 0, beat 2")
  for bar in 1..=3 {
    expect [1, 2].all(beat => tab.is_visible("Add a chord at bar {bar}, beat {beat}"))
  }
}

test "a sample's tempo isn't worth a question, but its glue is" {
  tab = open_tab("/")
  tab.type("Envelope", "Ode to Joy")
  tab.type("Tempo", "70")
  click_each(tab, ["Edit the tune", "Clear"])
  expect question(tab) == [] and stuck(tab) == ""
  tab.click("Restore the original")
  expect question(tab) == [] and tab.count(css(".stamp")) == 30
  click_each(tab, [
    "Soak it",
    "Stamp 3, G4",
    "Glue it down",
    "Edit the tune",
    "Restore the original",
  ])
  expect question(tab)
    == ["Restore the original?", "Your changes to this tune would be lost, glue and all."]
  tab.click("Keep mine")
  expect tab.texts(css(".glued b")) == ["G"]
  click_each(tab, ["Restore the original", "Restore it"])
  expect tab.count(css(".glued")) == 0 and tab.is_disabled("Restore the original")
}

test "Restore asks if all that has changed is a mark" {
  tab = open_tab("/")
  tab.type("Envelope", "Ode to Joy")
  click_each(tab, [
    "Edit the tune",
    "Stamp 15, E4",
    "Unmark as closing note",
    "Restore the original",
  ])
  expect question(tab) == ["Restore the original?", "Your changes to this tune would be lost."]
  tab.click("Restore it")
  expect tab.count(css(".phrase")) == 2
}

test "a key is work that Clear, Restore and a link all ask about" {
  tab = open_tune("4/4 C4:4")
  tab.click("Edit the tune")
  tab.type("Key", "A minor")
  tab.visit(link_to("4/4 C4:4"))
  tab.click("Keep mine")
  tab.type("Envelope", "Greensleeves")
  tab.click("Edit the tune")
  tab.type("Key", "E minor")
  click_each(tab, ["Clear", "Keep mine", "Restore the original", "Keep mine"])
  expect tab.value("Key") == "E minor"
}

test "neither button costs someone any kind of work, or a step of Undo, unless they agree" {
  set_time_limit(120s)
  work = each(
    "Soak it; Stamp 1, A4; Glue it down; Edit the tune",
    "Longer",
    "Remove",
    "Am chord at bar 1, beat 1; Major; Done",
    "Clear; Add a rest",
    "Clear; Add a chord at bar 1, beat 1; Root A; Done",
    "3/4 time",
  )
  tab = open_tab("/")
  tab.type("Envelope", "Greensleeves")
  tab.click("Edit the tune")
  if work == "3/4 time" {
    tab.type("Meter", work)
  } else {
    click_each(tab, work.split_text("; ").list())
  }

  saved = stored_tunes(tab)
  click_each(tab, [each("Clear", "Restore the original"), "Keep mine"])
  expect question(tab) == [] and stored_tunes(tab) == saved
  tab.click("Undo")
  expect stored_tunes(tab) != saved
}

test "Clear asks about a link's tune even if it's untouched, but not about an empty envelope" {
  tab = open_tune("3/4 C4:4")
  click_each(tab, ["Edit the tune", "Clear", "Clear it", "Clear"])
  expect question(tab) == [] and stuck(tab) == ""
}

test "no shortcut edits the tune while the question is open" {
  tab = open_tab("/")
  click_each(tab, ["Edit the tune", "Clear", "C4", "E4", "G4", "Undo"])
  tab.click(each("Clear", "Restore the original"))
  for key in "a b c d e f g r up down backspace ctrl+z ctrl+shift+z 1".split(' ') {
    tab.press(key)
    expect stuck(tab) == "C1 E1"
  }

  tab.click("Keep mine")
  tab.press("a")
  expect stuck(tab) == "C1 E1 A1"
}

test "the question goes if another tab changes the tune, and stays for a change of tempo" {
  first = open_own_tune()
  click_each(first, ["C4", "Clear"])
  second = open_tab("/")
  second.type("Tempo", "70")
  wait(1s)
  expect question(first) == ["Clear this envelope?", "Its 1 stamp would be lost."]
  click_each(second, ["Edit the tune", "E4"])
  wait(1s)
  expect question(first) == [] and stuck(first) == "C1 E1"
  first.click("Clear")
  expect question(first) == ["Clear this envelope?", "Its 2 stamps would be lost."]
}

test "the question goes if another tab changes just the key" {
  first = open_own_tune()
  click_each(first, ["C4", "Clear"])
  second = open_tab("/")
  second.click("Edit the tune")
  second.type("Key", "F major")
  wait(1s)
  expect question(first) == [] and stuck(first) == "C1"
}

test "the question goes if a link opens another envelope, even with the same tune in it" {
  tab = open_own_tune()
  click_each(tab, ["C4", "Clear"])
  tab.visit(link_to("4/4 C4:4"))
  expect tab.is_visible("From a link.") and question(tab) == [] and stuck(tab) == "C1"
}

test "a Clear that needs no question doesn't erase work that this tab hasn't heard of" {
  tab = open_tab("/")
  tab.click("Edit the tune")
  store_tune(tab, "disguise", "4/4 C4:4 D4:4", is_heard: false)
  tab.click("Clear")
  tab.reload()
  expect stuck(tab) == "C1 D1"
}
