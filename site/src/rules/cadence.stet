// Cuts a tune into phrases, and finds the cadence that ends each.
import ../music/chord { Chord }
import ../music/pitch { Name }
import ../music/scale { Key }
import ../music/step { step_between }
import ../music/tune { Tune }
import ./level { Level, Stamp, no_note_overreaches }
import ./strength { clashes, strength_of }

pub table Cadence | title: Str            | in_prose: Str {
  half            | "Half"                | "a half cadence"
  perfect         | "Perfect authentic"   | "a perfect authentic cadence"
  imperfect       | "Imperfect authentic" | "an imperfect authentic cadence"
  plagal          | "Plagal"              | "a plagal cadence"
  deceptive       | "Deceptive"           | "a deceptive cadence"
}

// What makes a note a cadence note. A phrase can close with no cadence.
pub type Role = closing(Cadence?) | approach(Cadence)

pub fn Role.cadence(self) -> Cadence? {
  match self {
    :closing(cadence) => cadence
    :approach(cadence) => cadence
  }
}

// The tune as it was written, with its phrases and its cadence notes.
pub fn phrased(tune: Tune) -> Level {
  spec written = Level.dry(tune).stamps
  claim result.ticks == tune.ticks() and result.bars == tune.bars and not result.is_backbone
  claim result.key == tune.key
  claim result.stamps.size == written.size and no_note_overreaches(result)
  claim every at, stamp in result.stamps {
    points = strength_of(Level.dry(tune), at).total()
    stamp == Stamp { ..written[at], phrase: stamp.phrase, role: stamp.role, dry_points: points }
  }

  claim every at, stamp in result.stamps {
    if tune.key is none { stamp.role is none } else { suits(stamp.role, tune, at, stamp) }
  }

  dry = Level.dry(tune).with_dry_points()
  key = tune.key else return dry

  // A chord that's written again begins a new region, but it's still one chord in a cadence.
  dry.with_roles(roles_in(tune.without_repeated_chords(), key, dry))
}

// Just the marked notes and the last one close phrases, and an approach note is in its chord.
spec fn suits(role: Role?, tune: Tune, at: Size, stamp: Stamp) -> Bool {
  closes = stamp.note.is_marked or tune.last_note() == at
  match role {
    some(:closing(_)) => closes
    some(:approach(_)) => not closes and stamp.note.pitch is not none and not clashes(stamp)
    none => not closes
  }
}

fn roles_in(tune: Tune, key: Key, dry: Level) -> List<Role?> {
  claim result.size == dry.stamps.size
  claim every at, role in result { suits(role, tune, at, dry.stamps[at]) }

  var roles = List<Role?>(), first: Size = 0
  last = tune.last_note()
  for at, stamp in dry.stamps {
    invariant roles.size == at and first <= at

    // An approach note is taken from the open phrase, so it never overwrites another role.
    invariant every seen, role in roles { suits(role, tune, seen, dry.stamps[seen]) }
    invariant every seen in first..at { roles[seen] is none }

    if not stamp.note.is_marked and last != at {
      roles.push(none)
      continue
    }

    ending = ending_of(tune, key, dry, first, at)
    if ending is some((cadence, some(approach))) { roles[approach] = Role.approach(cadence) }
    roles.push(Role.closing(ending.map(it => it.0)))
    first = at + 1
  }

  roles
}

// The cadence of the phrase that runs from `first` to `closing`, and any approach note.
fn ending_of(tune: Tune, key: Key, dry: Level, first: Size, closing: Size) -> (Cadence, Size?)? {
  require first <= closing < dry.stamps.size
  claim if result is some((_, some(at))) {
    first <= at < closing and dry.stamps[at].note.pitch is not none and not clashes(dry.stamps[at])
  }

  stamp = dry.stamps[closing]
  goal = try stamp.chord
  if is_dominant(key, goal) { return (:half, none) }
  change = try stamp.chord_start(tune)
  earlier = try tune.latest_change(try change.checked_sub(1))
  cadence = try cadence_between(key, try tune.chords.get(earlier), goal, try stamp.note.pitch?.name)
  (cadence, try approach_to(tune, dry, first, closing, earlier))
}

fn cadence_between(key: Key, earlier: Chord, goal: Chord, melody: Name) -> Cadence? {
  if is_dominant(key, earlier) and is_on(1, key, goal.root) {
    return if is_on(1, key, melody) { :perfect } else { :imperfect }
  }

  if is_dominant(key, earlier) and is_on(6, key, goal.root) { return :deceptive }
  if is_on(4, key, earlier.root) and is_on(1, key, goal.root) { :plagal } else { none }
}

fn is_on(number: Int, key: Key, name: Name) -> Bool {
  degree = key.degree_of(name)
  degree.number == number and degree.shift == 0
}

fn is_dominant(key: Key, chord: Chord) -> Bool {
  is_on(5, key, chord.root) and chord.quality is :major | :dominant
}

// The best of the phrase's notes that are judged by the chord that begins at `earlier`, and fit it.
fn approach_to(tune: Tune, dry: Level, first: Size, closing: Size, earlier: Int) -> Size? {
  require first <= closing < dry.stamps.size
  claim if result is some(at) {
    first <= at < closing and can_approach(tune, dry.stamps[at], earlier)
  }

  var best: Size? = none
  for at in first..closing {
    if not can_approach(tune, dry.stamps[at], earlier) { continue }
    if best is some(it) and merit(dry, at, closing) <= merit(dry, it, closing) { continue }
    best = at
  }

  best
}

fn can_approach(tune: Tune, stamp: Stamp, earlier: Int) -> Bool {
  stamp.note.pitch is not none and not clashes(stamp) and stamp.chord_start(tune) == earlier
}

// What's preferred in an approach note, most important first.
fn merit(dry: Level, at: Size, closing: Size) -> (Int, Bool, Bool, Int) {
  stamp = dry.stamps[at]
  is_step = stamp.note.pitch is some(from)
    and dry.stamps[closing].note.pitch is some(to)
    and step_between(from, to, dry.key) is not none
  bar = dry.bars.number_at(stamp.judged_start())
  (bar, stamp.note.is_glued, is_step, strength_of(dry, at).total())
}
