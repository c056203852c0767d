import test_tabs { css, open_tab }
import ./helpers { SilentSpeaker, click_each, degree_row, stuck }
import ./sound/speaker { Speaker }

with test_tabs

test "the first rise lifts the passing notes, and their neighbors cover for them" {
  tab = open_tab("/")
  expect tab.count(css(".floating")) == 0 and tab.is_disabled("Lower the water")
  tab.click("Raise the water")
  expect tab.texts(css(".floating b")) == ["D", "F", "G♯", "B", "C"]
  expect tab.texts(css(".gauge p > *")) == ["Level 1", "21 of 26 stuck"]
  expect tab.texts(css(".stamp small"))[..6] == ["1", "½", "1", "½", "2", "½"]
}

test "the last rise but one leaves the skeleton, and draining brings everything back" {
  tab = open_tab("/")
  for _ in 0..6 { tab.click("Raise the water") }
  expect tab.is_disabled("Raise the water")
  tab.click("Lower the water")
  expect tab.texts(css(".stamp:not(.floating) b")) == ["C", "G", "A", "G", "F", "E", "D", "C"]
  expect tab.texts(css(".gauge p > *")) == ["Skeleton", "8 of 26 stuck"]
  tab.type("Water level", "0")
  expect tab.texts(css(".gauge p > *")) == ["Dry", "26 of 26 stuck"]
}

test "stamps, bar lines and postmarks are placed by time and pitch" {
  tab = open_tab("/")
  expect tab.texts(css(".postmark b")) == ["C", "F", "C", "Dm", "C", "G7", "C"]
  expect tab.count(css(".bar-line")) == 8
  expect tab.attribute(css(".bar-line", text: "3"), "style") == "left: 25%;"
  expect tab.attribute(css(".postmark", text: "Dm ii"), "style") == "left: 50%;"

  // This G fills three eighths of bar 2, and is three places below the top of a range of eight.
  style = tab.attribute("Stamp 5, G4", "style") else ""
  expect style.starts_with("left: 12.5%; width: 9.375%; --down: 0.375;")
}

test "the rack draws every level, and a row sets the water" {
  tab = open_tab("/")
  expect tab.texts(css(".rack small")) == ["26", "21", "20", "18", "14", "8", "3"]
  expect tab.is_visible("Backbone, 3 stamps")
  tab.click("Level 3, 18 stamps")
  expect tab.count(css(".floating")) == 8
  expect tab.has_text(css("#verdict"), "This rise lifted 2 appoggiaturas.")

  // The second note left is the E, which now fills the second half of bar 1.
  second = css(".rack [aria-pressed=true] rect:nth-of-type(2)")
  expect ["x", "width", "y"].map(name => tab.attribute(second, name) else "")
    == ["6.25", "6.25", "11.25"]
  expect tab.count(css(".rack [aria-pressed=true] rect")) == 18
}

test "a stamp that covers a gap is drawn over it, and the one that left keeps its written place" {
  tab = open_tab("/")
  tab.type("Water level", "3")
  styles = ["Stamp 16, F4", "Stamp 15, G4, floating"].map(it => tab.attribute(it, "style") else "")
  expect styles[0].contains("left: 50%; width: 6.25%;")
  expect styles[1].contains("left: 50%; width: 3.125%;")
}

test "the example in README.md runs as shown" with Speaker = SilentSpeaker {} {
  tab = open_tab("/#4/4_key=C_(C)_E4:4_F4:4_G4:2_(F)_A4:1_(G7)_G4:2_D4:2_(C)_C4:1_end")
  expect stuck(tab) == "E1 F1 G2 A4 G2 D2 C4"
  click_each(tab, ["Play", "Raise the water", "Stamp 2, F4, floating"])
  expect tab.texts(css("#verdict h2, #verdict p")) == [
    "Passing note F4 in bar 1",
    "It merely fills in the steps from E4 to G4. It floated off at level 1, and E4 has taken its place.",
  ]
  expect stuck(tab) == "E2 G2 A4 G2 D2 C4"
  click_each(tab, ["Raise the water", "Raise the water"])
  expect tab.texts(css(".gauge p > *")) == ["Skeleton", "4 of 7 stuck"]
  expect stuck(tab) == "E4 A4 D4 C4"
  tab.click("Raise the water")
  expect tab.texts(css(".gauge p > *")) == ["Backbone", "3 of 7 stuck"]
  expect stuck(tab) == "E8 D4 C4" and tab.texts(css(".washed b")) == ["F"]
  expect degree_row(tab) == "The backbone in C major: 3 2 1"
  click_each(tab, ["Stamp 4, A4, floating", "Glue it down"])
  expect stuck(tab) == "E4 A4 D4 C4" and tab.is_visible("Stamp 4, A4, glued")
}
