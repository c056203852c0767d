// Cuts a tune into phrases, and finds the cadence that ends each.
import ../music/chord { Chord }
import ../music/pitch { Name }
import ../music/scale { Key }
import ../music/step { step_between }
import ../music/tune { Harmony, Note, Tune }
import ./placement { Placement }

pub table Cadence | title: Str            | in_prose: Str {
  half            | "Half"                | "a half cadence"
  perfect         | "Perfect authentic"   | "a perfect authentic cadence"
  imperfect       | "Imperfect authentic" | "an imperfect authentic cadence"
  plagal          | "Plagal"              | "a plagal cadence"
  deceptive       | "Deceptive"           | "a deceptive cadence"
}

// What makes a note a cadence note. A phrase can close with no cadence.
pub type Role = closing(Cadence?) | approach(Cadence)

pub fn Role.cadence(self) -> Cadence? {
  match self {
    :closing(cadence) => cadence
    :approach(cadence) => cadence
  }
}

// Each note's role, if it has one. None does in a tune with no key.
pub fn roles_in(tune: Tune, notes: [Placement]) -> List<Role?> {
  claim result.size == notes.size
  claim every at, role in result { suits(role, tune, at, notes[at].note, notes[at].chord) }

  key = tune.key else return notes.map(_ => none)
  (harmonies, last) = (tune.harmonies(), tune.last_note())
  var roles = List<Role?>(), first: Size = 0
  for at, placement in notes {
    invariant roles.size == at and first <= at

    // An approach note is taken from the open phrase, so it never overwrites another role.
    invariant every seen, role in roles {
      suits(role, tune, seen, notes[seen].note, notes[seen].chord)
    }

    invariant every seen in first..at { roles[seen] is none }

    if not placement.note.is_marked and last != at {
      roles.push(none)
      continue
    }

    found = cadence_of(key, harmonies, notes[first..at], placement)
    if found is some((cadence, some(approach))) { roles[first + approach] = Role.approach(cadence) }
    roles.push(Role.closing(found.map(it => it.0)))
    first = at + 1
  }

  roles
}

// With a key, just the marked notes and the last one close phrases, and an approach note is in its
// chord.
pub spec fn suits(role: Role?, tune: Tune, at: Size, note: Note, chord: Chord?) -> Bool {
  if tune.key is none { return role is none }
  closes = note.is_marked or tune.last_note() == at
  match role {
    some(:closing(_)) => closes
    some(:approach(_)) => not closes and note.pitch is not none and not note.clashes_with(chord)
    none => not closes
  }
}

// A phrase's cadence, and the position of any approach note among those `before` its closing note.
fn cadence_of(
  key: Key,
  harmonies: [Harmony],
  before: [Placement],
  closing: Placement,
) -> (Cadence, Size?)? {
  claim if result is some((_, some(at))) { at < before.size and fits_its_chord(before[at]) }

  goal = try closing.chord
  if is_dominant(key, goal) { return (:half, none) }
  at = try harmonies.find_last_where(harmony => harmony.start <= closing.region)
  earlier = try harmonies.get(at - 1)
  cadence = try cadence_between(key, earlier.chord, goal, try closing.note.pitch?.name)
  (cadence, try approach_to(key, before, closing, earlier.start, harmonies[at].start))
}

fn cadence_between(key: Key, earlier: Chord, goal: Chord, melody: Name) -> Cadence? {
  if is_dominant(key, earlier) and is_on(1, key, goal.root) {
    return if is_on(1, key, melody) { :perfect } else { :imperfect }
  }

  if is_dominant(key, earlier) and is_on(6, key, goal.root) { return :deceptive }
  if is_on(4, key, earlier.root) and is_on(1, key, goal.root) { :plagal } else { none }
}

fn is_on(number: Int, key: Key, name: Name) -> Bool {
  degree = key.degree_of(name)
  degree.number == number and degree.shift == 0
}

fn is_dominant(key: Key, chord: Chord) -> Bool {
  is_on(5, key, chord.root) and chord.quality is :major | :dominant
}

// The best of the notes that are judged by the harmony that lasts `from` one tick `to` another, and
// fit it.
fn approach_to(key: Key, before: [Placement], closing: Placement, from: Int, to: Int) -> Size? {
  claim if result is some(at) {
    at < before.size and from <= before[at].region < to and fits_its_chord(before[at])
  }

  var best: Size? = none
  for at, rival in before {
    if not (from <= rival.region < to and fits_its_chord(rival)) { continue }
    if best is some(it) and merit(key, rival, closing) <= merit(key, before[it], closing) {
      continue
    }

    best = at
  }

  best
}

fn fits_its_chord(placement: Placement) -> Bool {
  placement.note.pitch is not none and not placement.note.clashes_with(placement.chord)
}

// What's preferred in an approach note, most important first.
fn merit(key: Key, approach: Placement, closing: Placement) -> (Int, Bool, Bool, Int) {
  is_step = approach.note.pitch is some(from)
    and closing.note.pitch is some(to)
    and step_between(from, to, key) is not none
  (approach.bar, approach.note.is_glued, is_step, approach.points)
}
