// The tune that's in the basin, and how deep the water is.
import ../music/samples { Choice }
import ../music/tune { Tempo, Tune }
import ../rules/depth { matching_depth }
import ../rules/harmony { without_washed_chords }
import ../rules/soak { soak }
import ../rules/verdict { verdict_on }
import ./drawer

pub var choice = Choice.own
pub var tune = Tune {}
pub var depth = 0

// The id of the stamp that was tapped.
pub var selected: Size? = none

pub live levels = soak(@tune)
pub live deepest = @levels.size - 1
pub live dry = @levels[0]
pub live level = @levels[@depth]
pub live washed_tune = without_washed_chords(@tune, @level)
pub live verdict = if @selected is some(id) { verdict_on(@levels, @depth, id) } else { none }
pub live is_original = @tune == Tune { ..@choice.original(), tempo: @tune.tempo }

pub fn open(wanted: Choice) {
  @choice = wanted
  drawer.remember(wanted)
  lay_out(drawer.load(wanted))
}

// Follows a change that another tab has made to this envelope.
pub fn catch_up() {
  saved = drawer.load(@choice)
  if saved != @tune { lay_out(saved) }
}

fn lay_out(take fresh: Tune) {
  @depth = 0
  @selected = none
  @tune = fresh
}

pub fn fill_to(wanted: Int) { @depth = wanted.clamp(0, @deepest) }

pub fn set_tempo(tempo: Tempo) {
  @tune.tempo = tempo
  drawer.save(@choice, @tune)
}

pub fn tap(id: Size) {
  @selected = if @selected == id { none } else { id }
}

pub fn toggle_glue() {
  id = @selected else return
  before = copy @level
  @tune.notes[id].is_glued = not @tune.notes[id].is_glued
  @depth = matching_depth(@levels, before, @depth, id)
  drawer.save(@choice, @tune)
}
