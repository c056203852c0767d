// The tunes that the page comes with. All but the first are in the public domain, and that's our
// own.
import ./notation { written }
import ./tune { Tune }

// Its skeleton is "Twinkle, Twinkle, Little Star".
pub const disguise = written("""
  2/4 tempo=104 key=C (C) C4:8 D4:8 E4:8 F4:8 | G4:4. G#4:8 | (F) A4:8 B4:8 C5:8 A4:8
  | (C) G4:8 F#4:8 G4:8 C5:8 | (Dm) G4:8 F4:8 A4:4 | (C) F4:8 E4:8 G4:8 E4:8
  | (G7) D4:8 C4:8 B3:8 D4:8 | (C) C4:2
  """)

pub const ode_to_joy = written("""
  4/4 tempo=126 key=D
  | (D) F#4:4 F#4:4 G4:4 A4:4 | (A) A4:4 G4:4 F#4:4 E4:4 | (D) D4:4 D4:4 E4:4 F#4:4
  | F#4:4. E4:8 (A) E4:2; | (D) F#4:4 F#4:4 G4:4 A4:4 | (A) A4:4 G4:4 F#4:4 E4:4
  | (D) D4:4 D4:4 E4:4 F#4:4 | (A) E4:4. D4:8 (D) D4:2
  """)

pub const minuet = written("""
  3/4 tempo=116 key=G (G) D5:4 G4:8 A4:8 B4:8 C5:8 | D5:4 G4:4 G4:4 | (C) E5:4 C5:8 D5:8 E5:8 F#5:8
  | (G) G5:4 G4:4 G4:4 | (Am) C5:4 D5:8 C5:8 B4:8 A4:8 | (G) B4:4 C5:8 B4:8 A4:8 G4:8
  | (D7) A4:4 B4:8 A4:8 G4:8 F#4:8 | (G) G4:2.
  """)

pub const greensleeves = written("""
  6/8 tempo=76 pickup=8 key=Am A4:8
  | (Am) C5:4 D5:8 E5:8. F5:16 E5:8 | (G) D5:4 B4:8 G4:8. A4:16 B4:8
  | (F) C5:8. B4:16 A4:8 (E) G#4:8. F#4:16 G#4:8 | (Am) A4:4. A4:4
  """)

pub const mozart = written("""
  2/4 tempo=88 key=C (C) D5:16 C5:16 B4:16 C5:16 B4:16 C5:16 B4:16 C5:16
  | A5:16 G5:16 F#5:16 G5:16 F#5:16 G5:16 F#5:16 G5:16
  | (F) G#5:16 A5:16 C6:16 B5:16 D6:16 C6:16 B5:16 A5:16
  | (C) A5:16 G5:16 E6:16 D6:16 C6:16 B5:16 A5:16 G5:16
  | (Dm) G5:16 F5:16 D6:16 C6:16 B5:16 A5:16 G5:16 F5:16
  | (Am) F5:16 E5:16 C6:16 B5:16 A5:16 G5:16 F5:16 E5:16
  | (G7) D5:8 A5:8 G5:8 B4:8 | (C) C5:4 r:4
  """)

// The envelopes that there are to choose from. `finding` says what to listen for in the skeleton.
pub table Choice | title: Str            | teaser: Str                    | finding: Str {
  disguise       | "A tune in disguise"  | "You know the one underneath." | "It was “Twinkle, Twinkle” all along."
  minuet         | "Minuet in G"         | "Petzold, about 1725."         | "It ends on a scale: C, B, A, G."
  ode_to_joy     | "Ode to Joy"          | "Beethoven, 1824."             | "Only the second half gets home to D."
  greensleeves   | "Greensleeves"        | "English, about 1580."         | "It closes in on A from both sides."
  mozart         | "Variation I, K. 265" | "Mozart, about 1781."          | "That's Mozart's theme, recovered."
  own            | "Your own tune"       | ""                             | ""
  received       | "From a link"         | ""                             | ""
}

// What an envelope holds until someone changes it.
pub fn Choice.original(self) -> Tune {
  match self {
    :disguise => disguise
    :minuet => minuet
    :ode_to_joy => ode_to_joy
    :greensleeves => greensleeves
    :mozart => mozart
    :own | :received => Tune {}
  }
}
