// Sums up one rise of the water.
import ./figure { Figure, figure_of }
import ./level { Level }

// Lists what the rise from `level` to `deeper` lifted, as in "2 neighbor notes and 1 appoggiatura".
pub fn lifted_between(level: Level, deeper: Level) -> Text {
  var counts = Map<Figure, Int>()
  for at, stamp in level.stamps {
    if not deeper.has(stamp.id) { counts.get_or_insert(figure_of(level, at), 0) += 1 }
  }

  var parts = counts.map((figure, count) => {
    noun = figure.title.lower_ascii()
    count.with_noun(noun, "{noun}s")
  })

  last = parts.pop() else return "nothing"
  if parts.is_empty() { last } else { "{parts.join(", ")} and {last}" }
}
