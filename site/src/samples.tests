// The tunes that the page comes with.
import test_tabs { css, open_tab }
import ./helpers { SilentSpeaker, click_each, degree_row, soak_to, stuck }
import ./sound/speaker { Speaker }

with test_tabs, Speaker = SilentSpeaker {}

test "each sample's skeleton is what the page says it is" {
  (title, skeleton, finding) = each(
    ("Minuet in G", "D D E G C B A G", "It ends on a scale: C, B, A, G."),
    ("Ode to Joy", "F♯ A D F♯ E F♯ A D E D", "Only the second half gets home to D."),
    ("Greensleeves", "A C D C G♯ A", "It closes in on A from both sides."),
    ("Variation I, K. 265", "C G A G F E D C", "That's Mozart's theme, recovered."),
  )
  tab = open_tab("/")
  soak_to(tab, "Skeleton")
  tab.type("Envelope", title)
  expect tab.value("Water level") == "0" and not tab.is_visible(finding)
  expect tab.texts(css(".rack button span")).last() == "Backbone"
  soak_to(tab, "Skeleton")
  expect tab.texts(css(".stamp:not(.floating) b")).join(" ") == skeleton
  expect tab.is_visible(finding)
}

test "each sample soaks down to its backbone" {
  (title, stamps, degrees, numerals) = each(
    ("Ode to Joy", "F♯14 E2 F♯12 E2 D2", "D major: 3 2 | 3 2 1", "I V I V I"),
    ("Greensleeves", "C8 G♯1½ A2½", "A minor: 3 ♯7 1", "i V i"),
    ("Minuet in G", "D18 A3 G3", "G major: 5 2 1", "I V7 I"),
  )
  tab = open_tab("/")
  tab.type("Envelope", title)
  soak_to(tab, "Backbone")
  expect stuck(tab) == stamps and degree_row(tab) == "The backbone in {degrees}"
  expect tab.texts(css(".postmark:not(.washed) .numeral")).join(" ") == numerals
}

test "glue fills in the Minuet's descent, and the water stays at the backbone" {
  tab = open_tab("/")
  tab.type("Envelope", "Minuet in G")
  soak_to(tab, "Backbone")
  for stamp in ["Stamp 17, C5", "Stamp 22, B4"] {
    click_each(tab, ["{stamp}, floating", "Glue it down"])
  }

  expect degree_row(tab) == "The backbone in G major: 5 4 3 2 1" and stuck(tab) == "D12 C3 B3 A3 G3"
}
