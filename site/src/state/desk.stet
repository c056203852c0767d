// The tune that's in the basin, and how deep the water is.
import extra/undo
import widgets/toasts
import ../music/editing { with_glue_toggled, with_loosening_toggled }
import ../music/samples { Choice }
import ../music/tune { Note, Tempo, Tune }
import ../rules/depth { matching_depth }
import ../rules/harmony { without_washed_chords }
import ../rules/soak { skeleton_depth, soak }
import ../rules/verdict { verdict_on }
import ./drawer
import ./page_scroll

// An era ends with each step that brings its own tempo, as a link or Restore does.
pub data Version { tune: Tune, era: Int }

pub var choice = Choice.own
pub var tune = Tune {}
pub var history = undo.History<Version>.new()
var era = 0
pub var is_writing = false
pub var depth = 0

// The id of the stamp that was tapped.
pub var selected: Size? = none

pub live levels = soak(@tune)
pub live deepest = @levels.size - 1
pub live skeleton_at = skeleton_depth(@levels)
pub live dry = @levels[0]
pub live level = @levels[@depth]
pub live washed_tune = without_washed_chords(@tune, @level)
pub live verdict = if @selected is some(id) { verdict_on(@levels, @depth, id) } else { none }
pub live is_original = @tune.matches_but_for_tempo(@choice.original())

// The views index by these, so no event may leave them pointing past the end.
tested claim 0 <= @depth <= @deepest
tested claim if @selected is some(id) { id < @tune.notes.size }

pub fn open(wanted: Choice) {
  @choice = wanted
  drawer.remember(wanted)
  lay_out(drawer.load(wanted))
  @history.clear()
  @is_writing = @tune.notes.is_empty()
}

// Follows a change that another tab has made to this envelope. Unless that's only to the tempo,
// Undo would erase it.
pub fn catch_up() {
  saved = drawer.load(@choice)
  if saved.matches_but_for_tempo(@tune) {
    @tune.tempo = saved.tempo
    return
  }

  lay_out(saved)
  @history.clear()
}

// A tab that was frozen may not have heard of another's change. That one wins, since it may be an
// hour's work and this is a single step.
fn save_over(shown: Tune) {
  if not drawer.save(@choice, @tune, shown) {
    toasts.show("This tune was changed in another tab, so try that again.", kind: :warning)
  }

  // Even a save that succeeds may first have brought in what it replaced.
  catch_up()
}

fn lay_out(take fresh: Tune) {
  drain()
  @tune = fresh
}

fn drain() {
  @depth = 0
  @selected = none
}

pub fn fill_to(wanted: Int) { @depth = wanted.clamp(0, @deepest) }

pub fn set_tempo(tempo: Tempo) {
  shown = copy @tune
  @tune.tempo = tempo
  save_over(shown)
}

pub fn tap(id: Size) {
  @selected = if @selected == id { none } else { id }
}

pub fn deselect() { @selected = none }

pub fn toggle_glue() {
  id = @selected else return
  annotate(id, with_glue_toggled(@tune.notes[id]))
}

pub fn toggle_loosening() {
  id = @selected else return
  if with_loosening_toggled(@tune.notes[id]) is some(note) { annotate(id, note) }
}

pub fn can_mark(id: Size) -> Bool { @tune.key is not none and @tune.notes[id].pitch is not none }

pub fn toggle_mark(id: Size) {
  note = @tune.notes[id]
  if can_mark(id) { annotate(id, Note { ..note, is_marked: not note.is_marked }) }
}

// Changes a note's glue, its loosening or its mark, without draining the water.
fn annotate(id: Size, note: Note) {
  (shown, before) = (copy @tune, copy @level)
  @history.record(Version { tune: shown, era: @era })
  @tune.notes[id] = note
  @depth = matching_depth(@levels, before, @depth, id)
  save_over(shown)
}

// An envelope has to be dry to be written on.
pub fn set_writing(is_on: Bool) {
  @is_writing = is_on
  drain()
  if is_on { page_scroll.go_to_top() }
}

// Replaces the tune, as one step that can be undone.
pub fn rewrite(take edited: Tune, then_select: Size? = none) {
  shown = copy @tune
  if edited != @tune { @history.record(Version { tune: shown, era: @era }) }
  if edited.tempo != shown.tempo { @era += 1 }
  lay_out(edited)
  if then_select is some(id) and id < @tune.notes.size { @selected = id }
  save_over(shown)
}

pub type Travel = back | forward

// Within an era the tempo is left alone, since moving its slider isn't a step.
pub fn travel(direction: Travel) {
  shown = copy @tune
  var version = Version { tune: shown, era: @era }
  match direction {
    :back => @history.undo(edit version)
    :forward => @history.redo(edit version)
  }

  if version.era == @era { version.tune.tempo = shown.tempo }
  @era = version.era
  lay_out(version.tune)
  save_over(shown)
}
