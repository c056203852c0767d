import test_tabs { css, open_blank_tab, open_tab }
import ./helpers {
  SilentSpeaker, click_each, link_to, open_own_tune, open_tune, send_to_friend, store_tune,
  stored_tunes, stuck,
}
import ./sound/speaker { Speaker }
import ./state/copier { Copier }

with test_tabs, Speaker = SilentSpeaker {}

test "a link carries the tune, its chords and its glue to someone else" {
  tab = open_tab("/")
  click_each(tab, ["Stamp 6, G♯4", "Glue it down"])
  friend = send_to_friend(tab)
  expect tab.is_visible("The link is copied, with your glue in it.")
  expect stuck(friend) == stuck(tab) and friend.is_visible("Stamp 6, G♯4, glued")
  expect friend.texts(css(".postmark b")) == ["C", "F", "C", "Dm", "C", "G7", "C"]
}

data RefusingCopier {}

RefusingCopier is Copier {
  fn write(self, _text: Str) -> Copier.write { :refused }
}

test "a link that the browser wouldn't copy isn't said to be copied"
    with Copier = RefusingCopier {} {
  tab = open_tab("/")
  tab.click("Copy a link")
  expect tab.is_visible("This browser wouldn't copy the link.")
  expect tab.attribute(css(".toast"), "data-kind") == "error"
  expect not tab.screen().contains("copied") and tab.copied() is none
}

test "changes to a tune from a link survive a reload" {
  tab = open_tune("4/4 C4:4 D4:4")
  click_each(tab, ["Edit the tune", "E4"])
  tab.reload()
  expect stuck(tab) == "C1 D1 E1"
}

test "a link never replaces the tune that was open" {
  tab = open_own_tune()
  click_each(tab, ["C4", "D4"])
  tab.visit(link_to("4/4 G4:2"))
  expect stuck(tab) == "G2" and not tab.is_visible("The tune in this link can't be read.")
  tab.type("Envelope", "Your own tune")
  expect stuck(tab) == "C1 D1"
}

test "a link that's damaged or cut short is refused" {
  tab = open_tab(each(link_to("4/4 C4:4 H4:4"), link_to("4/4 C4:4 D4:4").replace("_end", "")))
  expect tab.is_visible("The tune in this link can't be read.")
  expect tab.count(css(".stamp")) == 26
}

test "following a link again doesn't take off the glue that has been added since" {
  tab = open_tune("4/4 C4:4 D4:4 E4:2")
  click_each(tab, ["Stamp 2, D4", "Glue it down"])
  open_tune("4/4 C4:4 D4:4 E4:2").close()
  tab.reload()
  expect tab.texts(css(".glued b")) == ["D"]
}

test "no link costs someone any kind of work, unless they agree" {
  set_time_limit(120s)
  work = each(
    "Stamp 2, D4; Glue it down",
    "Edit the tune; G4",
    "Edit the tune; Longer",
    "Edit the tune; Add a chord at bar 1, beat 1; Root A; Done",
  )
  link = link_to(each("4/4 C4:4 D4:4", "3/4 tempo=60 G4:2", "4/4"))
  tab = open_tune("4/4 C4:4 D4:4")
  click_each(tab, work.split_text("; ").list())
  saved = stored_tunes(tab)
  reader = if each("this tab", "a new tab") == "this tab" { tab } else { open_blank_tab() }
  reader.visit(link)
  reader.click("Keep mine")
  expect stored_tunes(tab) == saved and reader.address() == "/"
  expect not reader.is_visible("Keep mine")
}

test "a link waits for an answer, even through a reload, and then opens" {
  tab = open_tune("4/4 C4:4")
  click_each(tab, ["Edit the tune", "D4"])
  tab.visit(link_to("4/4 G4:2"))
  tab.reload()
  expect stuck(tab) == "C1 D1"
  tab.click("Replace it")
  expect stuck(tab) == "G2" and tab.address() == "/"
}

test "a link asks first if there's no record of what the last one held" {
  tab = open_blank_tab()
  store_tune(tab, "received", "4/4 C4:4!")
  tab.visit(link_to("4/4 G4:2"))
  tab.click("Keep mine")
  expect stuck(tab) == "C1"
}

test "a link asks before it replaces a tune whose only change is a loosened note" {
  tab = open_tune("4/4 C4:2 E4:2")
  click_each(tab, ["Stamp 2, E4", "Loosen it"])
  tab.visit(link_to("4/4 G4:2"))
  tab.click("Keep mine")
  expect tab.is_visible("Stamp 2, E4, loosened")
}

test "after a link to your own changes, the next link doesn't ask, and Undo brings them back" {
  tab = open_tune("4/4 C4:2 E4:2")
  click_each(tab, ["Stamp 2, E4", "Loosen it"])
  for notation in ["4/4 C4:2 E4:2?", "4/4 G4:1"] {
    tab.visit(link_to(notation))
    expect not tab.is_visible("Keep mine")
  }

  expect stuck(tab) == "G4"
  click_each(tab, ["Edit the tune", "Undo"])
  expect stuck(tab) == "C2 E2" and tab.is_visible("Stamp 2, E4, loosened")
}
