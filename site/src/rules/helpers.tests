import ./level { Level }

// Shows each stamp's name and its length in ticks.
pub fn sketch(level: Level) -> Text {
  names = level.stamps.map(stamp => "{stamp.note.pitch?.name.label() else "r"}{stamp.ticks()}")
  names.join(" ")
}
