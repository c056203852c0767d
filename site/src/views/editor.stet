import icons { Icon }
import ../music/editing { pickups_for, with_meter }
import ../music/pitch { Accidental }
import ../music/rhythm { Bars, Length, Meter }
import ../music/scale { keys_to_offer }
import ../state/desk
import ../state/pen { Nudge }
import ./length_sign { LengthSign }
import ./phrases { MarkButton }
import ./piano { Piano }

pub view Editor() {
  <section class="sheet editor" aria-label="Writing desk">
    <Piano/>
    <div class="tools"><NewStampTools/><TargetTools/></div>
    <div class="tools"><BarTools/><HistoryTools/></div>
  </section>
}

view NewStampTools() {
  <fieldset>
    <legend>
      if desk.selected is some(id) { "Add before stamp {id + 1}" } else { "Add at the end" }
    </legend>
    <div class="segmented">
      for length in Length.all {
        <button
          aria-label="{length.label} note"
          aria-pressed={pen.length == length}
          on.click={pen.set_length(length)}
        >
          <LengthSign length={length}/>
        </button>
      }
    </div>
    <div class="segmented">
      for spelling in [Accidental.sharp, Accidental.flat] {
        <button
          aria-label="Spell with {spelling.name}s"
          aria-pressed={pen.spelling == spelling}
          on.click={pen.set_spelling(spelling)}
        >
          {spelling.sign}
        </button>
      }
    </div>
    <button on.click={pen.add(none)}>"Add a rest"</button>
  </fieldset>
}

view TargetTools() {
  <fieldset>
    <legend>
      if desk.selected is some(id) {
        "Change stamp {id + 1}"
      } else {
        "Change the last stamp, or tap another"
      }
    </legend>
    for how in Nudge.all {
      <button disabled={pen.nudged(how) is none} on.click={pen.nudge(how)}>{how.label}</button>
    }
    <button disabled={pen.target is none} on.click={pen.remove()}>"Remove"</button>
    if pen.target is some(id) { <MarkButton id={id}/> }
  </fieldset>
}

view BarTools() {
  bars = desk.tune.bars

  <div class="row">
    <select aria-label="Meter" value={bars.meter} on.change={pen.set_bars(with_meter(bars, value))}>
      for meter in Meter.all { <option value={meter.name}>"{meter.label} time"</option> }
    </select>
    <select
      aria-label="Pickup"
      value={bars.pickup?.name else ""}
      on.change={pen.set_bars(Bars { ..bars, pickup: Length.from_name(value) })}
    >
      <option value="">"No pickup"</option>
      for length in pickups_for(bars.meter) {
        <option value={length.name}>"Pickup: {length.label}"</option>
      }
    </select>
    <KeyChoice/>
  </div>
}

view KeyChoice() {
  live keys = keys_to_offer(desk.tune.key)

  <select
    aria-label="Key"
    value={desk.tune.key?.label() else ""}
    on.change={pen.set_key(@keys.first_where(it => it.label() == value))}
  >
    <option value="">"No key"</option>
    for label in @keys.map(it => it.label()) { <option value={label}>{label}</option> }
  </select>
}

view HistoryTools() {
  <div class="row">
    <button class="ghost" disabled={not desk.history.can_undo()} on.click={desk.travel(:back)}>
      <Icon name={icons.undo_2}/>"Undo"
    </button>
    <button class="ghost" disabled={not desk.history.can_redo()} on.click={desk.travel(:forward)}>
      <Icon name={icons.redo_2}/>"Redo"
    </button>
    <button class="ghost" on.click={pen.erase(:clear)}>"Clear"</button>
    if not desk.choice.original().notes.is_empty() {
      <button class="ghost" disabled={desk.is_original} on.click={pen.erase(:restore)}>
        "Restore the original"
      </button>
    }
  </div>
}
