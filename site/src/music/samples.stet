// The tunes that the page comes with. All but the first are in the public domain, and that's our
// own.
import ./notation { written }

// Its skeleton is "Twinkle, Twinkle, Little Star".
pub const disguise = written("""
  2/4 tempo=104 (C) C4:8 D4:8 E4:8 F4:8 | G4:4. G#4:8 | (F) A4:8 B4:8 C5:8 A4:8
  | (C) G4:8 F#4:8 G4:8 C5:8 | (Dm) G4:8 F4:8 A4:4 | (C) F4:8 E4:8 G4:8 E4:8
  | (G7) D4:8 C4:8 B3:8 D4:8 | (C) C4:2
  """)

pub const ode_to_joy = written("""
  4/4 tempo=126 (D) F#4:4 F#4:4 G4:4 A4:4 | (A) A4:4 G4:4 F#4:4 E4:4 | (D) D4:4 D4:4 E4:4 F#4:4
  | F#4:4. E4:8 (A) E4:2 | (D) F#4:4 F#4:4 G4:4 A4:4 | (A) A4:4 G4:4 F#4:4 E4:4
  | (D) D4:4 D4:4 E4:4 F#4:4 | (A) E4:4. D4:8 (D) D4:2
  """)

pub const minuet = written("""
  3/4 tempo=116 (G) D5:4 G4:8 A4:8 B4:8 C5:8 | D5:4 G4:4 G4:4 | (C) E5:4 C5:8 D5:8 E5:8 F#5:8
  | (G) G5:4 G4:4 G4:4 | (Am) C5:4 D5:8 C5:8 B4:8 A4:8 | (G) B4:4 C5:8 B4:8 A4:8 G4:8
  | (D7) A4:4 B4:8 A4:8 G4:8 F#4:8 | (G) G4:2.
  """)

pub const greensleeves = written("""
  6/8 tempo=76 pickup=8 A4:8 | (Am) C5:4 D5:8 E5:8. F5:16 E5:8 | (G) D5:4 B4:8 G4:8. A4:16 B4:8
  | (F) C5:8. B4:16 A4:8 (E) G#4:8. F#4:16 G#4:8 | (Am) A4:4. A4:4
  """)

pub const mozart = written("""
  2/4 tempo=88 (C) D5:16 C5:16 B4:16 C5:16 B4:16 C5:16 B4:16 C5:16
  | A5:16 G5:16 F#5:16 G5:16 F#5:16 G5:16 F#5:16 G5:16
  | (F) G#5:16 A5:16 C6:16 B5:16 D6:16 C6:16 B5:16 A5:16
  | (C) A5:16 G5:16 E6:16 D6:16 C6:16 B5:16 A5:16 G5:16
  | (Dm) G5:16 F5:16 D6:16 C6:16 B5:16 A5:16 G5:16 F5:16
  | (Am) F5:16 E5:16 C6:16 B5:16 A5:16 G5:16 F5:16 E5:16
  | (G7) D5:8 A5:8 G5:8 B4:8 | (C) C5:4 r:4
  """)
