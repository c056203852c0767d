import ../music/notation { written }

fn second(notes: Str) -> Figure { figure_of(Level.dry(written("2/4 {notes}")), 1) }

expect second("(C) C4:4 r:4 | E4:2") == :rest
expect second("(C) C4:4 D4:4 | E4:2") == :passing
expect second("(C) C4:4 D4:4 | C4:2") == :neighbor
expect second("(C) C5:2 | (G) C5:4 B4:4") == :suspension
expect second("(G) D4:4. C4:8 | (C) C4:2") == :anticipation
expect second("(C) C4:2 | F4:4 E4:4") == :appoggiatura
expect second("(C) C4:4 F4:4 | E4:2") == :incomplete_neighbor
expect second("(G) D4:4 E4:4 | (C) C4:2") == :escape
expect second("(C) C4:4 A4:4 | E4:2") == :outsider
expect second("(C) C4:4 D4:4") == :outsider
expect second("(C) C4:4 C4:4 | E4:2") == :repeat
expect second("(C) C4:4 G4:4 | E4:2") == :chord_note
expect second("(C) B3:8 C4:8 B3:8 G4:8") == :chord_note
expect second("C4:4 A4:4 | E4:2") == :lesser
expect second("(C) D4:4 C4:4 | E4:2") == :main

// Nothing can hang on from a chord that wasn't there, or step out of one from outside it.
expect second("C5:2 | (G) C5:4 B4:4") == :appoggiatura
expect second("(C) A4:4 B4:4 | E5:2") == :outsider

// A neighbor note is weaker than one of the notes beside it, and either will do.
expect second("(Cmaj7) C4:4 B3:8 C4:16 G4:16") == :neighbor
expect second("pickup=4. C4:8 D4:8 C4:8") == :neighbor
expect second("pickup=4. C4:8 D4:16 C4:16 G4:8") == :lesser

// A note that's no more accented than its resolution doesn't lean on it.
expect second("(C) C4:8 F4:4 E4:8") == :incomplete_neighbor
