import test_tabs { css, open_tab }
import ./helpers { soak_to }

with test_tabs

test "glue brings a stamp back, and peeling it off lets it go" {
  tab = open_tab("/")
  tab.click("Raise the water")
  tab.click("Stamp 2, D4, floating")
  tab.click("Glue it down")
  expect tab.is_visible("Stamp 2, D4, glued")
  expect tab.texts(css(".floating b")) == ["F", "G♯", "B", "C"]
  tab.click("Peel the glue off")
  expect tab.texts(css(".floating b")) == ["D", "F", "G♯", "B", "C"]
}

test "a glued note stands for its bar in the skeleton" {
  tab = open_tab("/")
  tab.click("Stamp 3, E4")
  tab.click("Glue it down")
  soak_to(tab, "Skeleton")
  expect tab.texts(css(".stamp:not(.floating) b")) == ["E", "G", "A", "G", "F", "E", "D", "C"]
}

test "gluing the only stamp that a level lifted doesn't float the next level's" {
  tab = open_tab("/")
  tab.type("Water level", "2")
  tab.click("Stamp 12, F♯4, floating")
  tab.click("Glue it down")
  expect tab.texts(css(".floating b")) == ["D", "F", "G♯", "B", "C"]
}
