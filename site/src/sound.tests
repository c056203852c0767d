import test_tabs { css, open_tab, wait }
import ./helpers { SilentSpeaker, click_each, open_own_tune, open_tune, soak_to }
import ./sound/score { Part, Tone, Voice }
import ./sound/speaker { Speaker }

with test_tabs, Speaker = SilentSpeaker {}

// During one long wait, the clock that a fake reads lags behind the page's timers.
fn listen(time: Duration) {
  for _ in 0..time.ms() / 20 { wait(20ms) }
}

// Each tone's MIDI number, its start after the first tone of all, and its length, in seconds.
fn heard(voice: Voice) -> List<Text> {
  tones = Speaker.play.calls.map(call => call.args)
  tones.filter(it => it.tone.voice == voice).map(it => {
    "{it.tone.midi} at {(it.start - tones[0].start).to_fixed(2)} for {it.seconds.to_fixed(2)}"
  })
}

fn damped_at(part: Part) -> List<F64> {
  Speaker.damp.calls.filter(call => call.args.part == part).map(call => call.args.at)
}

test "the tune plays in time, and loops" {
  tab = open_tab("/")
  tab.type("Tempo", "120")
  tab.click("Play")
  listen(8100ms)
  melody = heard(:melody)
  expect melody[3..6] == ["65 at 0.75 for 0.25", "67 at 1.00 for 0.75", "68 at 1.75 for 0.25"]
  expect melody[25..] == ["60 at 7.00 for 1.00", "60 at 8.00 for 0.25"]
  expect heard(:bass)[1..3] == ["48 at 1.00 for 1.00", "41 at 2.00 for 1.00"]
}

test "the skeleton takes just as long to come round" {
  tab = open_tab("/")
  tab.type("Tempo", "120")
  soak_to(tab, "Skeleton")
  tab.click("Play")
  listen(8100ms)
  expect heard(:melody)[7..] == ["60 at 7.00 for 1.00", "60 at 8.00 for 1.00"]
  expect heard(:echo) == []
}

test "raising the water in the middle of a note leaves no hole, and keeps the beat" {
  tab = open_tab("/")
  tab.type("Tempo", "60")
  tab.click("Play")
  listen(600ms)
  soak_to(tab, "Skeleton")
  listen(1500ms)
  expect heard(:melody)[2..] == ["60 at 0.75 for 1.25", "67 at 2.00 for 2.00"]

  // Each note damps the one before, so that the melody never has two at once.
  melody = Speaker.play.calls.filter(call => call.args.tone.voice == :melody)
  expect damped_at(:melody) == melody.map(call => call.args.start)
}

test "the switches mute the chords and echo the floating notes" {
  tab = open_tab("/")
  tab.type("Tempo", "120")
  for control in ["Raise the water", "Play the chords", "Echo floating notes", "Play"] {
    tab.click(control)
  }

  listen(1s)
  expect heard(:echo) == ["62 at 0.25 for 0.25", "65 at 0.75 for 0.25"]
  expect heard(:chord) == [] and heard(:bass) == []
}

test "the sounding stamp lights up, and Stop silences it" {
  tab = open_tab("/")
  tab.type("Tempo", "120")
  tab.click("Play")
  listen(1400ms)
  expect tab.texts(css(".sounding b")) == ["G"]
  tab.click("Stop")
  listen(2s)
  expect heard(:melody).size == 5 and Speaker.hush.calls.size == 1
  expect tab.count(css(".sounding, .playhead")) == 0
}

test "a tapped stamp sounds its note" {
  tab = open_tab("/")
  tab.click("Stamp 6, G♯4")
  expect heard(:melody) == ["68 at 0.00 for 0.58"]
}

test "notes and chords sound as they're written, unless the tune is playing" {
  tab = open_own_tune()
  click_each(tab, ["C4", "Higher", "Add a chord at bar 1, beat 1", "Root A", "Done"])
  expect Speaker.play.calls.map(call => call.args.tone.midi) == [60, 61, 45, 57, 61, 52]
  expect damped_at(:melody).size == 2 and damped_at(:accompaniment).size == 1
  tab.click("Play")
  played = Speaker.play.calls.size
  click_each(tab, ["G4", "Higher", "Add a chord at bar 1, beat 2", "Root D", "Done"])
  expect Speaker.play.calls.size == played
}

test "a chord that has washed out isn't played" {
  tab = open_tune("4/4 tempo=120 (C) C4:4 (G) D4:4 (Am) E4:2")
  tab.click("Raise the water")
  tab.click("Play")
  listen(1500ms)
  expect heard(:bass) == ["48 at 0.00 for 1.00", "45 at 1.00 for 1.00"]
}

test "the playhead reaches bar 2 as that begins to sound" {
  tab = open_tab("/")
  tab.type("Tempo", "120")
  tab.click("Play")
  listen(1160ms)
  expect (tab.attribute(css(".playhead"), "style") else "").starts_with("left: 12.5%;")
}

// The MIDI numbers that this voice is sounding now.
fn sounding(voice: Voice) -> List<Int> {
  now = Speaker.now()
  damps = damped_at(if voice == :melody { :melody } else { :accompaniment })
  tones = Speaker.play.calls.map(call => call.args).filter(it => {
    is_damped = damps.any(at => it.start < at <= now)
    it.tone.voice == voice and it.start <= now < it.start + it.seconds and not is_damped
  })

  tones.map(it => it.tone.midi)
}

test "whatever is changed in the middle of a note, just the lit stamp and its chord are heard" {
  set_time_limit(120s)
  (tempo, depth, control, setting) = each(
    ("60", "0", "Tempo", "180"),
    ("180", "1", "Tempo", "60"),
    ("120", "0", "Water level", "1"),
    ("120", "1", "Water level", "0"),
    ("120", "1", "Envelope", "Your own tune"),
    ("120", "1", "Play the chords", ""),
  )
  tab = open_tune("4/4 tempo={tempo} (C) C4:2 (G) D4:2 (Am) E4:1")
  tab.type("Envelope", "Your own tune")
  click_each(tab, ["half note", "A4", "Add a chord at bar 1, beat 1", "Root F", "Done"])
  tab.type("Envelope", "From a link")
  tab.type("Water level", depth)
  listen(700ms)
  tab.click("Play")
  listen(300ms)
  if setting == "" { tab.click(control) } else { tab.type(control, setting) }
  listen(400ms)
  var compared = 0
  for _ in 0..12 {
    lit = tab.texts(css(".sounding b"))
    listen(80ms)
    (melody, bass) = (sounding(:melody), sounding(:bass))
    listen(80ms)

    // Between two stamps, the light and the sound may be a frame apart.
    if tab.texts(css(".sounding b")) != lit { continue }
    (note, root) = match lit[0] {
      "C" => (60, 48)
      "D" => (62, 43)
      "E" => (64, 45)
      else => (69, 41)
    }

    expect melody == [note]
    if setting == "" { expect bass == [] } else { expect bass == [root] }
    compared += 1
  }

  expect compared >= 8
}

// Its clock jumps ahead once it has been given three tones, as if the page had been frozen.
data StallingSpeaker { played: Int = 0 }

StallingSpeaker is Speaker {
  fn now(self) -> F64 {
    F64(Clock.now().ms()) / 1000.0 + if @played >= 3 { 2.0 } else { 0.0 }
  }

  fn play(edit self, _tone: Tone, _start: F64, _seconds: F64) { @played += 1 }
  fn damp(self, _part: Part, _at: F64) {}
  fn hush(self) {}
}

test "after a stall, the tune goes on from where it was, and in time"
    with Speaker = StallingSpeaker {} {
  tab = open_tune("4/4 tempo=120 C4:8 D4:8 E4:8 F4:8 G4:8 A4:8")
  tab.click("Play")
  listen(1200ms)

  // The E ran out during the stall, so its second half is struck again.
  expect heard(:melody)[2..6]
    == ["64 at 0.50 for 0.25", "64 at 2.40 for 0.13", "65 at 2.53 for 0.25", "67 at 2.78 for 0.25"]
}

test "a pushed note is heard ahead of its chord, even in the skeleton" {
  tab = open_tune("4/4 tempo=120 (G7) D4:4 F4:4 B3:4. (C+2) C4:1 r:8")
  soak_to(tab, "Skeleton")
  tab.click("Play")
  listen(2500ms)
  expect heard(:melody) == ["62 at 0.00 for 1.75", "60 at 1.75 for 2.25"]
  expect heard(:bass) == ["43 at 0.00 for 2.00", "48 at 2.00 for 2.00"]
}
