import icons { Icon }
import ../rules/rise { lifted_between }
import ../rules/verdict { Verdict }
import ../state/desk
import ./phrases { MarkButton }

pub view VerdictCard() {
  <section class="sheet" id="verdict" aria-label="Verdict" aria-live="polite">
    if desk.verdict is some(verdict) { <Explanation verdict={verdict}/> } else { <Invitation/> }
  </section>
}

view Invitation() {
  <div class="words">
    if desk.deepest == 0 {
      <h2>"There's nothing to soak off"</h2>
      cadences = if desk.tune.key is none { "" } else { " a cadence note," }
      <p>"Every stamp is either glued down,{cadences} or the main note of its bar and chord."</p>
    } else if desk.depth == 0 {
      <h2>"What holds a note down?"</h2>
      <p>
        "A note is stuck more firmly if it's long, if it's on a strong beat, and if it belongs to "
        "the chord postmarked below it. One that merely passes between two others has no grip at "
        "all. A stamp's value is its length in quarter notes."
      </p>
    } else if desk.level.is_backbone {
      <h2>"Only the backbone is left"</h2>
      <p>"This rise lifted {lifted_between(desk.levels[desk.depth - 1], desk.level)}."</p>
      <p>
        "Each phrase keeps its cadence notes, whatever is glued, and its head: the firmest of its "
        "other skeleton notes. The head is only a guess."
      </p>
    } else {
      is_skeleton = desk.depth == desk.skeleton_at
      <h2>
        if is_skeleton { "Only the skeleton is left" } else { "Why did they leave?" }
      </h2>
      <p>"This rise lifted {lifted_between(desk.levels[desk.depth - 1], desk.level)}."</p>
      if is_skeleton and desk.is_original { <p>{desk.choice.finding}</p> }
    }
    <p><strong>"Tap any stamp for the verdict on it. If you disagree, glue it down."</strong></p>
  </div>
}

view Explanation(verdict: Verdict) {
  stamp = verdict.stamp

  <div class="words">
    <h2>
      "{verdict.figure.title} "
      <small>"{stamp.note.pitch?.label() else ""} in {verdict.whereabouts}"</small>
    </h2>
    if verdict.timing is some(timing) { <p>{timing}</p> }
    if verdict.depth != desk.depth {
      moment = if verdict.depth == 0 {
        "while the envelope was dry"
      } else if verdict.depth == desk.skeleton_at {
        "in the skeleton"
      } else {
        "at level {verdict.depth}"
      }
      <em class="dateline">"As things stood {moment}:"</em>
    }
    <p>"{verdict.story} {verdict.fate}"</p>
    <div class="row">
      <button class="glue" on.click={desk.toggle_glue()}>
        <Icon name={icons.pipette}/>
        if stamp.note.is_glued { "Peel the glue off" } else { "Glue it down" }
      </button>
      if stamp.note.pitch is not none {
        <button on.click={desk.toggle_loosening()}>
          <Icon name={icons.sticker}/>
          if stamp.note.is_loosened { "Press it back" } else { "Loosen it" }
        </button>
      }
      if desk.can_mark(stamp.id) { <MarkButton id={stamp.id}/> }
    </div>
  </div>
  <dl>
    for reason in verdict.reasons {
      <div><dt>{reason.label}</dt><dd>{signed(reason.points)}</dd></div>
    }
    <div class="total">
      <dt>
        if stamp.note.is_glued { "Grip without your glue" } else { "Grip" }
      </dt>
      <dd>"{verdict.grip}"</dd>
    </div>
  </dl>
}

fn signed(points: Int) -> Text {
  if points < 0 { "−{-points}" } else { "+{points}" }
}
