// Every level at once, one under another, as in an analysis on paper.
import ../rules/backbone { degrees_by_phrase }
import ../rules/level { Level }
import ../state/desk
import ./layout { Layout }
import ./water { level_name }

pub view Rack() {
  live layout = Layout(desk.tune)

  <section class="sheet rack" aria-label="Every level">
    <h2>"Every level"</h2>
    for depth, level in desk.levels key depth {
      name = level_name(depth, desk.skeleton_at)
      <button
        class="plain"
        aria-label="{name}, {level.stamps.size.with_noun("stamp", "stamps")}"
        aria-pressed={depth == desk.depth}
        on.click={desk.fill_to(depth)}
      >
        <span>{name}</span>
        <Outline level={level} layout={@layout}/>
        <small>"{level.stamps.size}"</small>
      </button>
    }
    <DegreeRow/>
  </section>
}

view DegreeRow() {
  key = desk.tune.key else return
  degrees = degrees_by_phrase(desk.levels[desk.deepest], key)

  if degrees.is_empty() { return }

  name = if desk.deepest > desk.skeleton_at { "backbone" } else { "skeleton" }

  <p class="degree-row"><span>"The {name} in {key.label()}:"</span><b>{degrees}</b></p>
}

view Outline(level: Level, layout: Layout) {
  <svg viewBox="0 0 100 24" preserveAspectRatio="none" aria-hidden="true">
    for stamp in level.stamps {
      pitch = stamp.note.pitch else continue
      <rect
        data-letter={pitch.name.letter.name}
        x={layout.across(stamp.start)}
        y={layout.down(pitch) * 18.0}
        width={layout.across(stamp.ticks())}
        height="6"
      />
    }
  </svg>
}
