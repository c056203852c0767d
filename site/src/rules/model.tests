// Cadences, the backbone and loosening, worked out slowly from the words in README.md.
import ../music/pitch { Pitch }
import ../music/tune { Tune }
import ./cadence { Cadence, Role }
import ./grip { grip_of }
import ./harmony { without_washed_chords }
import ./helpers { improvise, loosen_some, punctuate, pushed_to }
import ./level { Level }
import ./passing { connected_by, is_passing }
import ./soak { skeleton_depth, soak }
import ./strength { strength_of }

fn judged_at(tune: Tune, id: Int) -> Int {
  pushed_to(tune, id) else tune.notes[..id].sum(note => note.length.ticks)
}

// Where the chord that judges a stamp begins, and then each written chord before that.
fn changes_back_from(tune: Tune, id: Int) -> List<Int> {
  tune.chords.keys().filter(tick => tick <= judged_at(tune, id)).sorted().reversed()
}

// The same, where chords in a row count as one. A generated root has only one spelling.
fn harmonies_back_from(tune: Tune, id: Int) -> List<Int> {
  changes_back_from(tune, id).filter(tick => tune.chord_at(tick - 1) != tune.chord_at(tick))
}

// The ids of each phrase's notes.
fn phrases_of(tune: Tune) -> List<List<Size>> {
  var phrases: List<List<Size>> = [[]]
  for id, note in tune.notes {
    if note.pitch is not none { phrases[phrases.size - 1].push(id) }
    if note.is_marked { phrases.push([]) }
  }

  phrases.filter(phrase => not phrase.is_empty())
}

fn pitch_of(tune: Tune, id: Int) -> Pitch { tune.notes[id].pitch else panic("it's a rest") }

// A generated tune is in C major, and its notes and roots have no sharps or flats.
fn cadence_in_c(earlier: Str, goal: Str, melody: Str) -> Cadence? {
  if goal is "G" | "G7" { return :half }
  if earlier.starts_with("F") and goal.starts_with("C") { return :plagal }
  if earlier is not ("G" | "G7") { return none }
  if goal.starts_with("C") {
    return if melody == "C" { :perfect } else { :imperfect }
  }

  if goal.starts_with("A") { :deceptive } else { none }
}

// Between white notes, three semitones is always a third.
fn is_step_in_c(from: Pitch, to: Pitch) -> Bool { (to.midi() - from.midi()).abs() is 1 | 2 }

fn roles_of(tune: Tune) -> List<Role?> {
  var roles: List<Role?> = tune.notes.map(_ => none)
  for phrase in phrases_of(tune) {
    closing = phrase[phrase.size - 1]
    changes = harmonies_back_from(tune, closing)
    names = changes.filter_map(tick => tune.chords.get(tick)?.label()) + ["", ""]
    roles[closing] = Role.closing(none)
    cadence = cadence_in_c(names[1], names[0], pitch_of(tune, closing).name.label()) else continue
    if cadence != :half {
      approach = approach_in(tune, phrase, changes[1]) else continue
      roles[approach] = Role.approach(cadence)
    }

    roles[closing] = Role.closing(cadence)
  }

  roles
}

fn approach_in(tune: Tune, phrase: [Size], change: Int) -> Size? {
  chord = try tune.chords.get(change)
  goal = pitch_of(tune, phrase[phrase.size - 1])
  judged = phrase.filter(id => harmonies_back_from(tune, id).first() == change)
  var ids = judged.filter(id => chord.has(pitch_of(tune, id)))
  ids = best_of(ids, id => tune.bars.number_at(judged_at(tune, id)))
  ids = best_of(ids, id => if tune.notes[id].is_glued { 1 } else { 0 })
  ids = best_of(ids, id => if is_step_in_c(pitch_of(tune, id), goal) { 1 } else { 0 })
  best_of(ids, id => strength_of(Level.dry(tune), id).total()).first()
}

fn best_of(rivals: [Size], score: fn(Size) -> Int) -> List<Size> {
  rivals.filter(one => rivals.all(other => score(other) <= score(one)))
}

// The id of the stamp that has each tick in the backbone.
fn backbone_owners(tune: Tune, skeleton: Level) -> List<Size> {
  (roles, stamps) = (roles_of(tune), skeleton.stamps)
  heads = phrases_of(tune).filter_map(phrase => {
    others = phrase.filter(id => roles[id] is none and not tune.notes[id].is_loosened)
    places: List<Size> = others.filter_map(id => stamps.find_where(stamp => stamp.id == id))
    stamps[try best_of(places, at => grip_of(skeleton, at)).first()].id
  })

  kept = stamps.filter(it => it.note.is_glued or roles[it.id] is not none or heads.has(it.id))
  chords = kept.map(stamp => changes_back_from(tune, stamp.id).first())
  List.filled_by(tune.ticks(), tick => {
    before = kept.find_last_where(stamp => stamp.start <= tick) else return kept[0].id
    if tick < kept[before].end or before == kept.size - 1 { return kept[before].id }
    is_first = chords.find(chords[before + 1]) == before + 1
    reaches = is_first and chords[before + 1] is some(start) and start <= tick
    kept[if reaches { before + 1 } else { before }].id
  })
}

// The ids of the notes that have to outlast a passing note in this level.
fn connected_in(level: Level) -> List<Size> {
  var ids = List<Size>()
  for at, stamp in level.stamps {
    if stamp.note.is_glued or not is_passing(level, at) { continue }
    (from, to) = connected_by(level, at)
    ids += [level.stamps[from].id, level.stamps[to].id]
  }

  ids
}

// The id of the loosened note that the tune needs as its opening in this level.
fn opening_in(tune: Tune, level: Level) -> Size? {
  var ids = List<Size>()
  for at, stamp in level.stamps {
    if stamp.note.pitch is none or tune.region_at(judged_at(tune, stamp.id)) > 0 { continue }
    if not stamp.note.is_loosened or stamp.role is not none { return none }
    if not is_passing(level, at) { ids.push(stamp.id) }
  }

  dry = Level.dry(tune)
  best_of(ids, id => strength_of(dry, id).total()).first()
}

test "the cadence notes are the model's, and stay with their chords at every level" {
  has_loosening = each(false, true)
  var seen = Set<Role?>()
  for seed in 0..400 {
    tune = if has_loosening { loosen_some(punctuate(seed), seed) } else { punctuate(seed) }
    roles = roles_of(tune)
    for level in soak(tune) {
      washed = without_washed_chords(tune, level)
      expect level.stamps.all(stamp => stamp.role == roles[stamp.id])
      for id, role in roles {
        if role is none { continue }
        seen.add(role)
        tick = judged_at(tune, id)
        expect level.stamp_at(tick)?.id == id and washed.chord_at(tick) == tune.chord_at(tick)
      }
    }
  }

  // There are six ways to close, and four to approach.
  expect seen.size == 10
}

test "every tick of the deepest level goes to the stamp that the model gives it to" {
  has_loosening = each(false, true)
  var backbones = 0
  for seed in 0..400 {
    tune = if has_loosening { loosen_some(punctuate(seed), seed) } else { punctuate(seed) }
    levels = soak(tune)
    skeleton = levels.last_where(level => not level.is_backbone) else panic("there's a dry level")
    (deepest, owners) = (levels[levels.size - 1], backbone_owners(tune, skeleton))
    expect deepest.stamps.flat_map(stamp => List.filled(stamp.ticks(), stamp.id)) == owners
    expect deepest.is_backbone == (Set.of(owners).size < skeleton.stamps.size)
    if deepest.is_backbone { backbones += 1 }
  }

  expect backbones > 200
}

test "each rise takes just the loosened notes that the model gives no reason to stay" {
  has_key = each(false, true)
  var openings = 0, waits = 0
  for seed in 0..800 {
    tune = loosen_some(if has_key { punctuate(seed) } else { improvise(seed) }, seed)
    levels = soak(tune)
    skeleton_at = skeleton_depth(levels)
    for depth, level in levels[..skeleton_at + 1] {
      (opening, connected) = (opening_in(tune, level), connected_in(level))
      deeper = levels[min(depth + 1, skeleton_at)]
      for stamp in level.stamps.filter(it => it.note.is_loosened and it.role is none) {
        expect deeper.has(stamp.id) == (opening == stamp.id or connected.has(stamp.id))
        if connected.has(stamp.id) { waits += 1 }
      }
    }

    opening = opening_in(tune, levels[0]) else continue
    expect levels[skeleton_at].has(opening)
    openings += 1
  }

  expect openings > 100 and waits > 100
}
