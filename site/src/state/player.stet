// Loops whichever level is in the basin.
import ../music/chord { Chord }
import ../music/pitch { Pitch }
import ../music/rhythm { ticks_per_quarter }
import ../sound/score { Part, Tone, accompaniment_from, echo_at, melody_from, voicing }
import ../sound/speaker { Speaker }
import ./desk

// Each tick goes to the speaker this many seconds early, so that a late timer can't be heard.
const lead = 0.1

pub var is_playing = false
pub var has_chords = true
pub var has_echoes = false

// The tick that can be heard now.
pub var playhead: Int? = none

// What's left of a part's tones after the latest tick, and when they end on the speaker's clock.
data Held { tones: List<Tone>, until: F64 }
var held = Map<Part, Held>()

pub live tick_seconds = 60.0 / F64(desk.tune.tempo * ticks_per_quarter)

pub fn set_chords(is_on: Bool) { @has_chords = is_on }
pub fn set_echoes(is_on: Bool) { @has_echoes = is_on }

pub fn toggle() {
  if @is_playing { return stop() }

  // Some browsers only start the speaker's clock during the press itself.
  _ = Speaker.now()
  @is_playing = true
}

pub fn stop() {
  @is_playing = false
  @playhead = none
  @held.clear()
  move_playhead.stop()
  Speaker.hush()
}

task keep_time {
  run while @is_playing

  var tick = 0, due = Speaker.now() + lead
  while desk.level.ticks > 0 {
    if tick >= desk.level.ticks { tick = 0 }
    play_tick(tick, due)
    move_playhead(tick)
    tick += 1
    due += @tick_seconds
    await sleep(duration(due - lead - Speaker.now()))

    // After a stall, carry on from here and don't rush to catch up.
    due = max(due, Speaker.now())
  }

  stop()
}

fn play_tick(tick: Int, due: F64) {
  hold(
    :accompaniment,
    if @has_chords { accompaniment_from(desk.washed_tune, tick) } else { [] },
    due,
  )
  if @has_echoes and echo_at(desk.dry, desk.level, tick) is some(echo) { play([echo], due) }
  stamp = desk.level.stamp_at(tick) else panic("a level has no gaps")
  hold(:melody, if melody_from(stamp, tick) is some(note) { [note] } else { [] }, due)
}

// Has a part sound just `tones` during this tick. They're struck again partway if the water or an
// edit has changed them, or if a slower tempo has made them run out.
fn hold(part: Part, tones: List<Tone>, due: F64) {
  var until = if @held.get(part) is some(it) and it.tones == tones { it.until } else { due }
  if until < due + @tick_seconds / 2.0 {
    strike(part, tones, due)
    until = due + F64(tones.first()?.ticks else 0) * @tick_seconds
  }

  @held[part] = Held { tones: tones.map(tone => Tone { ..tone, ticks: tone.ticks - 1 }), until }
}

fn strike(part: Part, tones: [Tone], start: F64) {
  Speaker.damp(part, start)
  play(tones, start)
}

fn play(tones: [Tone], start: F64) {
  for tone in tones { Speaker.play(tone, start, F64(tone.ticks) * @tick_seconds) }
}

action move_playhead(tick: Int) {
  overlap if running

  await sleep(duration(lead))
  @playhead = tick
}

fn duration(seconds: F64) -> Duration {
  Duration.from_ms((seconds * 1000.0).to_int_clamped(0, 60_000))
}

// Sounds one note by itself, unless that would trample on the tune.
pub fn audition(pitch: Pitch?) {
  if @is_playing { return }
  midi = pitch?.midi() else return
  strike(:melody, [Tone { voice: :melody, midi, ticks: ticks_per_quarter }], Speaker.now())
}

pub fn audition_chord(chord: Chord) {
  if not @is_playing {
    strike(:accompaniment, voicing(chord, ticks_per_quarter), Speaker.now())
  }
}
