import ./sound/score { Tone }
import ./sound/speaker { Speaker }

pub data SilentSpeaker {}

pub SilentSpeaker is Speaker {
  fn now(self) -> F64 { F64(Clock.now().ms()) / 1000.0 }
  fn play(self, _tone: Tone, _start: F64, _seconds: F64) {}
  fn damp(self, _at: F64) {}
  fn hush(self) {}
}
