// Keeps each envelope in the browser as it was left, so that choosing another loses nothing.
import storage
import ../music/notation
import ../music/samples { Choice }
import ../music/tune { Tune }
import ./desk

live tunes = storage.slot("tunes", Map<Text, Text>(), on.outside_change: desk.catch_up())
live last_opened = storage.slot("last-opened", "")

pub fn has(choice: Choice) -> Bool { @tunes.value.has(choice.name) }

pub fn load(choice: Choice) -> Tune {
  saved = @tunes.value.get(choice.name) else return choice.original()
  notation.parse(saved) else choice.original()
}

pub fn save(choice: Choice, tune: Tune) {
  @tunes.change(it => it[choice.name] = notation.write(tune))
}

pub fn last_choice() -> Choice { Choice.from_name(@last_opened.value) else :disguise }

pub fn remember(choice: Choice) { @last_opened.set(choice.name) }
