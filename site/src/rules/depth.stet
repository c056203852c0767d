import ./level { Level }

// Gluing or loosening can add or remove whole levels, so the same number may then mean much deeper
// water. Returns the depth in `levels` that disturbs the fewest stamps of `before`, apart from the
// one that was changed.
pub fn matching_depth(levels: [Level], before: Level, depth_before: Int, changed_id: Int) -> Int {
  claim 0 <= result < levels.size

  others = levels[0].stamps.map(stamp => stamp.id).filter(id => id != changed_id)
  depths = List.filled_by(levels.size, depth => depth)
  best = depths.min_by(depth => {
    disturbed = others.count(id => levels[depth].has(id) != before.has(id))
    (disturbed, (depth - depth_before).abs())
  })

  best else panic("a tune has at least its dry level")
}
