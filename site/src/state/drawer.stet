// Keeps each envelope in the browser as it was left, so that choosing another loses nothing.
import json { Json }
import storage
import ../music/notation
import ../music/samples { Choice }
import ../music/tune { Tune }
import ./desk

// Each tune is in notation, under the name of its envelope.
data SavedTunes { by_name: Map<Text, Text> = Map() }
SavedTunes is Json

live tunes = storage.slot("tunes", SavedTunes {}, on.outside_change: desk.catch_up())
live last_opened = storage.slot("last-opened", "")
live last_received = storage.slot("last-received", "")

pub fn has(choice: Choice) -> Bool { @tunes.value.by_name.has(choice.name) }

pub fn load(choice: Choice) -> Tune {
  saved = @tunes.value.by_name.get(choice.name) else return choice.original()
  notation.parse(saved) else choice.original()
}

pub fn save(choice: Choice, tune: Tune) {
  @tunes.change(it => it.by_name[choice.name] = notation.write(tune))
}

pub fn last_choice() -> Choice { Choice.from_name(@last_opened.value) else :disguise }

pub fn remember(choice: Choice) { @last_opened.set(choice.name) }

// The tune in the latest link, as it came.
pub fn last_link() -> Tune? { notation.parse(@last_received.value) }

pub fn remember_link(tune: Tune) { @last_received.set(notation.write(tune)) }
