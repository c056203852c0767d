import test_tabs { BrowserTab, css }
import ./helpers { SilentSpeaker, analysis, cadences, open_tune, soak_to, stuck }
import ./sound/speaker { Speaker }

with test_tabs, Speaker = SilentSpeaker {}

fn heading_on(tab: BrowserTab, stamp: Str) -> Text {
  tab.click(stamp)
  tab.texts(css("#verdict h2")).join(" ")
}

test "in D minor, G to the sixth degree is a third, however that's spelled" {
  (code, name) = each(("A#", "A♯"), ("Bb", "B♭"))
  tab = open_tune("4/4 key=Dm (Dm) F4:1 (A7) G4:2 A4:2 (Bb) {code}4:1")
  expect heading_on(tab, "Stamp 3, A4") == "Approach note A4 in bar 2"
  expect heading_on(tab, "Stamp 2, G4") == "Lesser chord note G4 in bar 2"
  expect cadences(tab) == ["Deceptive"]
  tab.click("Raise the water")
  expect tab.texts(css(".gauge p > *"))[0] == "Skeleton" and stuck(tab) == "F4 A4 {name}4"
  expect tab.texts(css(".degree-row b")) == ["3 5 6"]
}

test "with no key, G to A♯ is a step" {
  tab = open_tune("4/4 (Dm) F4:1 (A7) G4:2 A4:2 (Bb) A#4:1")
  soak_to(tab, "Skeleton")
  expect stuck(tab) == "F4 G4 A♯4"
}

test "a minor chord's third doesn't pass, though it's spelled with a sharp" {
  tab = open_tune("4/4 key=Gm (Gm) G4:2 A#4:2 (Cm) C5:1")
  expect heading_on(tab, "Stamp 2, A♯4") == "Lesser chord note A♯4 in bar 1"
  expect tab.texts(css("#verdict dd")).last() == "16"
}

test "6 and ♯7 both pass from 5 to 1, however they're spelled" {
  (tune, sixth, seventh, left) = each(
    ("key=Cm (Cm) G4:4 G#4:4 B4:4 C5:4", "G♯4", "B4", "G3 C1"),
    ("key=F#m (F#m) C#4:4 D4:4 F4:4 F#4:4", "D4", "F4", "C♯3 F♯1"),
  )
  tab = open_tune("4/4 {tune}")
  expect analysis(tab) == ["5 6 ♯7 1", "i"]
  expect heading_on(tab, "Stamp 2, {sixth}") == "Passing note {sixth} in bar 1"
  expect heading_on(tab, "Stamp 3, {seventh}") == "Passing note {seventh} in bar 1"
  tab.click("Raise the water")
  expect stuck(tab) == left
}
