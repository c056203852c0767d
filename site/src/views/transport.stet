import icons { Icon }
import ../state/desk
import ../state/player

pub view PlayButton() {
  <button class="play" disabled={desk.tune.notes.is_empty()} on.click={player.toggle()}>
    if player.is_playing {
      <Icon name={icons.square}/>"Stop"
    } else {
      <Icon name={icons.play}/>"Play"
    }
  </button>
}

pub view SoundControls() {
  <div class="sound">
    <label class="tempo">
      <span>"♩ = {desk.tune.tempo}"</span>
      <input
        type="range"
        aria-label="Tempo"
        min="40"
        max="180"
        value={desk.tune.tempo}
        on.input={desk.set_tempo(value)}
      />
    </label>
    <div class="switches">
      <label>
        <input
          type="checkbox"
          role="switch"
          checked={player.has_chords}
          on.change={player.set_chords(checked)}
        />
        "Play the chords"
      </label>
      <label>
        <input
          type="checkbox"
          role="switch"
          checked={player.has_echoes}
          on.change={player.set_echoes(checked)}
        />
        "Echo floating notes"
      </label>
    </div>
  </div>
}
