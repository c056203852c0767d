import test_tabs { css }
import ./helpers {
  SilentSpeaker, cadences, click_each, degree_row, open_tune, send_to_friend, soak_to, stuck,
}
import ./sound/speaker { Speaker }

with test_tabs, Speaker = SilentSpeaker {}

const happy_birthday = """
  3/4 pickup=4 key=C G4:8. G4:16 (C) A4:4 G4:4 C5:4 (G7) B4:2 G4:8. G4:16 A4:4 G4:4 D5:4 (C) C5:2
  G4:8. G4:16 G5:4 E5:4 C5:4 (F) B4:4 A4:4 F5:8. F5:16 (C) E5:4 C5:4 (G7) D5:4 (C) C5:2
  """

test "Happy Birthday has the same backbone once it's marked, reloaded and sent" {
  set_time_limit(120s)
  var tab = open_tune(happy_birthday.replace("\n", " "))
  for stamp in ["Stamp 6, B4", "Stamp 12, C5", "Stamp 19, A4"] {
    click_each(tab, [stamp, "Mark as closing note"])
  }

  for moment in ["marked", "reloaded", "sent"] {
    if moment == "reloaded" { tab.reload() }
    if moment == "sent" { tab = send_to_friend(tab) }
    soak_to(tab, "Backbone")
    expect cadences(tab) == ["Half", "Perfect authentic", "Perfect authentic"]
    expect tab.texts(css("[aria-label='Phrase 3, to stamp 19']")) == [""]
    expect stuck(tab) == "G4 B3 D3 C3 G3 A3 E2 D1 C2" and tab.is_visible("Stamp 4, G4")
    expect degree_row(tab) == "The backbone in C major: 5 7 | 2 1 | 5 6 | 3 2 1"
  }
}

test "the backbone follows the skeleton, and its verdicts are the skeleton's" {
  tab = open_tune("4/4 key=C (C) E4:1 (F) A4:1 (G7) B4:1 G4:2 F4:4 D4:4 (C) E4:2 C4:2")
  expect tab.texts(css(".rack button span")) == ["Dry", "Level 1", "Skeleton", "Backbone"]
  soak_to(tab, "Backbone")
  expect tab.texts(css(".gauge p > *")) == ["Backbone", "3 of 8 stuck"]
  expect stuck(tab) == "E8 D8 C4" and tab.texts(css(".washed b")) == ["F"]
  expect tab.is_visible("Only the backbone is left")
  expect tab.is_visible("This rise lifted 2 main notes.")
  tab.click("Stamp 1, E4")
  expect tab.texts(css(".dateline")) == ["As things stood in the skeleton:"]
  expect tab.texts(css("#verdict dt"))[0] == "Lasts a whole note"
  click_each(tab, ["Stamp 7, E4, floating", "Glue it down"])
  expect stuck(tab) == "E8 D8 E2 C2"
}

test "with no backbone the skeleton's degrees are shown, and with no key or no note none are" {
  (notes, expected) = each(
    ("key=C (C) E4:1 (G7) G4:2 F4:4 D4:4 (C) C4:1", "The skeleton in C major: 3 2 1"),
    ("(C) E4:1", ""),
    ("key=C r:1", ""),
  )
  expect degree_row(open_tune("4/4 {notes}")) == expected
}
