import icons { Icon }
import ../rules/verdict { Verdict, lifted_between }
import ../state/desk

pub view VerdictCard() {
  <section class="sheet" id="verdict" aria-label="Verdict" aria-live="polite">
    if desk.verdict is some(verdict) { <Explanation verdict={verdict}/> } else { <Invitation/> }
  </section>
}

view Invitation() {
  <div class="words">
    <h2>
      if desk.depth == 0 { "What holds a note down?" } else { "Why did they leave?" }
    </h2>
    if desk.depth > 0 {
      <p>"This rise lifted {lifted_between(desk.levels[desk.depth - 1], desk.level)}."</p>
    }
    <p>
      "A note is stuck more firmly if it's long, if it's on a strong beat, and if it belongs to "
      "the chord postmarked below it. One that merely passes between two others has no grip at all."
    </p>
    <p>
      <strong>
        "Tap any stamp to hear it and read the verdict. If you disagree, glue it down."
      </strong>
    </p>
    <p class="muted">"A stamp's value is its length in quarter notes."</p>
  </div>
}

view Explanation(verdict: Verdict) {
  stamp = verdict.stamp
  bar = desk.tune.bars.number_at(desk.dry.stamps[stamp.id].start)
  whereabouts = if bar == 0 { "the pickup" } else { "bar {bar}" }

  <div class="words">
    <h2>
      "{verdict.figure.title} "
      <small>"{stamp.note.pitch?.label() else ""} in {whereabouts}"</small>
    </h2>
    <p>"{verdict.story} {verdict.fate}"</p>
    <button class="glue" on.click={desk.toggle_glue()}>
      <Icon name={icons.pipette}/>
      if stamp.note.is_glued { "Peel the glue off" } else { "Glue it down" }
    </button>
  </div>
  <dl>
    for reason in verdict.reasons {
      <div><dt>{reason.label}</dt><dd>{signed(reason.points)}</dd></div>
    }
    <div class="total">
      <dt>
        if stamp.note.is_glued { "Grip without your glue" } else { "Grip" }
      </dt>
      <dd>"{verdict.grip}"</dd>
    </div>
  </dl>
}

fn signed(points: Int) -> Text {
  if points < 0 { "−{-points}" } else { "+{points}" }
}
