import icons { Icon }
import ../state/desk

pub view WaterControls() {
  <div class="water-controls">
    <button
      class="icon"
      aria-label="Lower the water"
      disabled={desk.depth == 0}
      on.click={desk.fill_to(desk.depth - 1)}
    >
      <Icon name={icons.minus}/>
    </button>
    <div class="gauge">
      <p role="status">
        <strong>{level_name(desk.depth, desk.skeleton_at)}</strong>
        <span>"{desk.level.stamps.size} of {desk.dry.stamps.size} stuck"</span>
      </p>
      <input
        type="range"
        aria-label="Water level"
        min="0"
        max={desk.deepest}
        disabled={desk.deepest == 0}
        value={desk.depth}
        on.input={desk.fill_to(value)}
      />
    </div>
    <button
      class="primary"
      disabled={desk.depth == desk.deepest}
      on.click={desk.fill_to(desk.depth + 1)}
    >
      <Icon name={icons.droplets}/>"Raise the water"
    </button>
  </div>
}

pub fn level_name(depth: Int, skeleton_at: Int) -> Text {
  if depth > skeleton_at { return "Backbone" }
  if depth == 0 { "Dry" } else if depth == skeleton_at { "Skeleton" } else { "Level {depth}" }
}
