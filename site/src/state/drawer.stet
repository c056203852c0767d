// Keeps each envelope in the browser as it was left, so that choosing another loses nothing.
import json { Json }
import storage
import ../music/notation
import ../music/samples { Choice }
import ../music/tune { Tune }
import ./desk

// Each tune is in notation, under the name of its envelope. One that can't be read, perhaps because
// a later version of the page wrote it, moves to `unread` when its envelope is next used.
data SavedTunes { by_name: Map<Text, Text> = Map(), unread: List<Text> = [] }
SavedTunes is Json

// Returns false if the envelope holds some other tune than the one that was `shown`.
fn SavedTunes.put(edit self, name: Str, text: Str, shown: Tune) -> Bool {
  claim if result { @by_name.get(name) == text } else { identical(self, old self) }
  claim if not result {
    (old @by_name).get(name) is some(saved)
      and notation.parse(saved) is some(tune)
      and tune != shown
  }

  // The only tune that a save can erase is the one that the person was looking at.
  claim every envelope, saved in old @by_name {
    @by_name.get(envelope) == saved
      or @unread.has(saved)
      or (envelope == name and notation.parse(saved) == shown)
  }

  claim every saved in old @unread { @unread.has(saved) }

  if @by_name.get(name) is some(saved) {
    match notation.parse(saved) {
      some(tune) => if tune != shown { return false }
      none => @unread.push(saved)
    }
  }

  @by_name[name] = text
  true
}

live tunes = storage.slot("tunes", SavedTunes {}, on.outside_change: desk.catch_up())
live last_opened = storage.slot("last-opened", "")
live last_received = storage.slot("last-received", "")

pub fn has(choice: Choice) -> Bool { @tunes.value.by_name.has(choice.name) }

pub fn load(choice: Choice) -> Tune {
  saved = @tunes.value.by_name.get(choice.name) else return choice.original()
  notation.parse(saved) else choice.original()
}

// Returns false, and saves nothing, if another tab has replaced the tune that was `shown`.
pub fn save(choice: Choice, tune: Tune, shown: Tune) -> Bool {
  @tunes.change(it => it.put(choice.name, notation.write(tune), shown))
}

pub fn last_choice() -> Choice { Choice.from_name(@last_opened.value) else :disguise }

pub fn remember(choice: Choice) { @last_opened.set(choice.name) }

// The tune in the latest link, as it came.
pub fn last_link() -> Tune? { notation.parse(@last_received.value) }

pub fn remember_link(tune: Tune) { @last_received.set(notation.write(tune)) }
