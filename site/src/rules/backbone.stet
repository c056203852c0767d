// The rise after the skeleton, which leaves each phrase just its head and its cadence.
import ../music/scale { Key }
import ./grip { grip_of }
import ./level { Level, Stamp, is_subset }

// Returns none if there's no key, or if the rise would lift nothing or leave no note.
pub fn backbone_of(skeleton: Level) -> Level? {
  claim (result is not none) == has_backbone(skeleton)
  claim if result is some(backbone) { is_backbone_of(backbone, skeleton) }

  if skeleton.key is none { return none }
  if skeleton.stamps.all(stamp => stamp.note.pitch is none or stamp.counts_as_loosened()) {
    return none
  }

  stays = List.filled_by(skeleton.stamps.size, at => {
    stamp = skeleton.stamps[at]
    stamp.note.is_glued or stamp.is_cadence_note() or head_of(skeleton, stamp.phrase) == at
  })

  if stays.has(false) { skeleton.keeping(stays, is_backbone: true) } else { none }
}

pub spec fn has_backbone(skeleton: Level) -> Bool {
  skeleton.key is not none
    and any at in 0..skeleton.stamps.size { not belongs(skeleton, at) }
    and any at, stamp in skeleton.stamps { belongs(skeleton, at) and stamp.note.pitch is not none }
}

pub spec fn is_backbone_of(backbone: Level, skeleton: Level) -> Bool {
  backbone.is_backbone
    and backbone.ticks == skeleton.ticks
    and backbone.bars == skeleton.bars
    and backbone.key == skeleton.key
    and is_subset(backbone, skeleton)
    and every at, stamp in skeleton.stamps { backbone.has(stamp.id) == belongs(skeleton, at) }
}

// Glue, a cadence and being the head each rule out counting as loosened.
pub proof fn nothing_loosened_belongs(backbone: Level, skeleton: Level) {
  require is_backbone_of(backbone, skeleton)
  claim every stamp in backbone.stamps { not stamp.counts_as_loosened() }

  prove every at, stamp in skeleton.stamps {
    if belongs(skeleton, at) { not stamp.counts_as_loosened() }
  }
}

spec fn belongs(skeleton: Level, at: Size) -> Bool {
  stamp = skeleton.stamps[at]
  stamp.note.is_glued or stamp.role is not none or is_head(skeleton, at)
}

// Whether this note comes ahead of every other in its phrase, cadence notes and loosened ones
// aside.
spec fn is_head(skeleton: Level, at: Size) -> Bool {
  stamp = skeleton.stamps[at]
  competes(stamp) and every other, rival in skeleton.stamps {
    if rival.phrase == stamp.phrase and competes(rival) { is_as_firm(skeleton, at, other) }
  }
}

spec fn competes(stamp: Stamp) -> Bool {
  stamp.note.pitch is not none and stamp.role is none and not stamp.note.is_loosened
}

// A tie only counts for the earlier note.
spec fn is_as_firm(skeleton: Level, at: Size, other: Size) -> Bool {
  (own, rival) = (grip_of(skeleton, at), grip_of(skeleton, other))
  own > rival or (own == rival and at <= other)
}

// The position of a phrase's head. It's none if there are only cadence notes, rests and the
// opening.
pub fn head_of(skeleton: Level, phrase: Int) -> Size? {
  claim if result is some(head) {
    head < skeleton.stamps.size
      and skeleton.stamps[head].phrase == phrase
      and is_head(skeleton, head)
  } else {
    every stamp in skeleton.stamps { not can_head(stamp, phrase) }
  }

  var head: Size? = none
  for at, stamp in skeleton.stamps {
    invariant if head is some(it) { it < at and can_head(skeleton.stamps[it], phrase) }
    invariant every seen in 0..at {
      if can_head(skeleton.stamps[seen], phrase) {
        head is some(it) and is_as_firm(skeleton, it, seen)
      }
    }

    if not can_head(stamp, phrase) { continue }
    if head is some(it) and grip_of(skeleton, at) <= grip_of(skeleton, it) { continue }
    head = at
  }

  head
}

fn can_head(stamp: Stamp, phrase: Int) -> Bool {
  stamp.phrase == phrase
    and stamp.note.pitch is not none
    and not stamp.is_cadence_note()
    and not stamp.note.is_loosened
}

// A level's degrees, phrase by phrase, as in "3 2 | 3 2 1".
pub fn degrees_by_phrase(level: Level, key: Key) -> Text {
  var phrases = Map<Int, List<Text>>()
  for stamp in level.stamps {
    pitch = stamp.note.pitch else continue
    phrases.get_or_insert(stamp.phrase, []).push(key.degree_of(pitch.name).label())
  }

  phrases.map((_, degrees) => degrees.join(" ")).join(" | ")
}
