import ../music/notation { written }
import ./soak { soak }

// Its four rises lift the D, the A, the E with the second G, and the first G.
const tune = written("4/4 (C) C4:8 D4:8 E4:4 G4:8 A4:8 G4:4 | C5:1")

// Where the water ends up if this stamp is glued, from each depth in turn.
fn depths_after_gluing(id: Int) -> List<Int> {
  var glued = tune
  glued.notes[id].is_glued = true
  levels = soak(tune)
  List.filled_by(levels.size, depth => matching_depth(soak(glued), levels[depth], depth, id))
}

test "when glue removes a level, the water drops to disturb the fewest other stamps" {
  // Beside a glued A, the first G can't grow, so it leaves with the second.
  expect depths_after_gluing(4) == [0, 1, 1, 2, 2]
}

test "of two depths that would do, the water takes the nearer" {
  levels = soak(tune)
  expect [0, 1, 2, 3].map(depth => matching_depth(levels, levels[1], depth, 4)) == [1, 1, 2, 2]
}
