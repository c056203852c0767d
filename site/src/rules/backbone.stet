// The rise after the skeleton, which leaves each phrase just its head and its cadence.
import ../music/scale { Key }
import ../music/tune { Tune }
import ./grip { grip_of }
import ./level { Level, Stamp }

// Returns none if there's no key, or if the rise would lift nothing or leave no note.
pub fn backbone_of(tune: Tune, skeleton: Level) -> Level? {
  if tune.key is none or skeleton.stamps.all(stamp => stamp.note.pitch is none) { return none }
  stays = List.filled_by(skeleton.stamps.size, at => {
    stamp = skeleton.stamps[at]
    stamp.note.is_glued or stamp.is_cadence_note() or head_of(skeleton, stamp.phrase) == at
  })

  if stays.has(false) { skeleton.keeping_as_backbone(stays, tune) } else { none }
}

// The position of a phrase's head. It's none if the phrase has only cadence notes and rests.
pub fn head_of(skeleton: Level, phrase: Int) -> Size? {
  var head: Size? = none
  for at, stamp in skeleton.stamps {
    if not can_head(stamp, phrase) { continue }
    if head is some(it) and grip_of(skeleton, at) <= grip_of(skeleton, it) { continue }
    head = at
  }

  head
}

fn can_head(stamp: Stamp, phrase: Int) -> Bool {
  stamp.phrase == phrase and stamp.note.pitch is not none and not stamp.is_cadence_note()
}

// A level's degrees, phrase by phrase, as in "3 2 | 3 2 1".
pub fn spelled(level: Level, key: Key) -> Text {
  var phrases = Map<Int, List<Text>>()
  for stamp in level.stamps {
    pitch = stamp.note.pitch else continue
    phrases.get_or_insert(stamp.phrase, []).push(key.degree_of(pitch.name).label())
  }

  phrases.map((_, degrees) => degrees.join(" ")).join(" | ")
}
