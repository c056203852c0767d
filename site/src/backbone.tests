import test_tabs { BrowserTab, css, open_tab }
import ./helpers { SilentSpeaker, cadences, click_each, open_tune, send_to_friend, soak_to, stuck }
import ./sound/speaker { Speaker }

with test_tabs, Speaker = SilentSpeaker {}

const happy_birthday = """
  3/4 pickup=4 key=C G4:8. G4:16 (C) A4:4 G4:4 C5:4 (G7) B4:2 G4:8. G4:16 A4:4 G4:4 D5:4 (C) C5:2
  G4:8. G4:16 G5:4 E5:4 C5:4 (F) B4:4 A4:4 F5:8. F5:16 (C) E5:4 C5:4 (G7) D5:4 (C) C5:2
  """

fn spelling(tab: BrowserTab) -> Text { tab.texts(css(".spelling > *")).join(" ") }

test "Happy Birthday has the same backbone once it's marked, reloaded and sent" {
  set_time_limit(120s)
  var tab = open_tune(happy_birthday.replace("\n", " "))
  for stamp in ["Stamp 6, B4", "Stamp 12, C5", "Stamp 19, A4"] {
    click_each(tab, [stamp, "Mark as closing note"])
  }

  for moment in ["marked", "reloaded", "sent"] {
    if moment == "reloaded" { tab.reload() }
    if moment == "sent" { tab = send_to_friend(tab) }
    soak_to(tab, "Backbone")
    expect cadences(tab) == ["Half", "Perfect authentic", "Perfect authentic"]
    expect tab.texts(css("[aria-label='Phrase 3, to stamp 19']")) == [""]
    expect stuck(tab) == "G4 B3 D3 C3 G3 A3 E2 D1 C2" and tab.is_visible("Stamp 4, G4")
    expect spelling(tab) == "The backbone in C major: 5 7 | 2 1 | 5 6 | 3 2 1"
  }
}

test "the backbone follows the skeleton, and its verdicts are the skeleton's" {
  tab = open_tune("4/4 key=C (C) E4:1 (F) A4:1 (G7) B4:1 G4:2 F4:4 D4:4 (C) E4:2 C4:2")
  expect tab.texts(css(".rack button span")) == ["Dry", "Level 1", "Skeleton", "Backbone"]
  soak_to(tab, "Backbone")
  expect tab.texts(css(".gauge p > *")) == ["Backbone", "3 of 8 stuck"]
  expect stuck(tab) == "E8 D8 C4" and tab.texts(css(".washed b")) == ["F"]
  expect tab.is_visible("Only the backbone is left")
  expect tab.is_visible("This rise lifted 2 main notes.")
  tab.click("Stamp 1, E4")
  expect tab.texts(css(".dateline")) == ["As things stood in the skeleton:"]
  expect tab.texts(css("#verdict dt"))[0] == "Lasts a whole note"
  click_each(tab, ["Stamp 7, E4, floating", "Glue it down"])
  expect stuck(tab) == "E8 D8 E2 C2"
}

test "a cadence survives writing its chords again, however they're spelled" {
  (tune, cadence, approach, stamps, degrees, numerals) = each(
    (
      "key=C (C) E4:1 (G7) D4:1 (C) C4:1 (C) C4:1",
      "Perfect authentic",
      "D4",
      "E4 D8 C4",
      "C major: 3 2 1",
      "I V7 I",
    ),
    (
      "key=F (F) A4:1 (Bb) D5:1 (A#) r:1 (F) C5:1 (F) A4:1",
      "Plagal",
      "D5",
      "A4 D12 A4",
      "F major: 3 6 3",
      "I IV I",
    ),
  )
  tab = open_tune("4/4 {tune}")
  expect cadences(tab) == [cadence]
  soak_to(tab, "Backbone")
  expect stuck(tab) == stamps and spelling(tab) == "The backbone in {degrees}"
  expect tab.texts(css(".postmark:not(.washed) .numeral")).join(" ") == numerals
  tab.click("Stamp 2, {approach}")
  expect tab.texts(css("#verdict h2")) == ["Approach note {approach} in bar 2"]
}

test "with no backbone the skeleton is spelled, and with no key or no note nothing is" {
  (notes, expected) = each(
    ("key=C (C) E4:1 (G7) G4:2 F4:4 D4:4 (C) C4:1", "The skeleton in C major: 3 2 1"),
    ("(C) E4:1", ""),
    ("key=C r:1", ""),
  )
  expect spelling(open_tune("4/4 {notes}")) == expected
}

test "each sample soaks down to its backbone" {
  (title, stamps, degrees, numerals) = each(
    ("Ode to Joy", "F♯14 E2 F♯12 E2 D2", "D major: 3 2 | 3 2 1", "I V I V I"),
    ("Greensleeves", "C8 G♯1½ A2½", "A minor: 3 ♯7 1", "i V i"),
    ("Minuet in G", "D18 A3 G3", "G major: 5 2 1", "I V7 I"),
  )
  tab = open_tab("/")
  tab.type("Envelope", title)
  soak_to(tab, "Backbone")
  expect stuck(tab) == stamps and spelling(tab) == "The backbone in {degrees}"
  expect tab.texts(css(".postmark:not(.washed) .numeral")).join(" ") == numerals
}

test "glue fills in the Minuet's descent, and the water stays at the backbone" {
  tab = open_tab("/")
  tab.type("Envelope", "Minuet in G")
  soak_to(tab, "Backbone")
  for stamp in ["Stamp 17, C5", "Stamp 22, B4"] {
    click_each(tab, ["{stamp}, floating", "Glue it down"])
  }

  expect spelling(tab) == "The backbone in G major: 5 4 3 2 1" and stuck(tab) == "D12 C3 B3 A3 G3"
}
