// The replay's caption and controls.
import icons { Icon }
import ./reel { Scene }
import ./replay
import ./saving

pub view Player(scene: Scene) {
  index = replay.reel.open_at else return

  <section class="replay" aria-label="Replay controls">
    <div class="player">
      <h2>{scene.caption()}</h2>
      <button
        class="ghost icon"
        aria-label="Earlier bolt"
        data-tip="Earlier bolt"
        disabled={index == 0}
        on.click={replay.turn_to(index - 1)}
      >
        <Icon name={icons.chevron_left}/>
      </button>
      <button
        class="primary icon"
        aria-label={if replay.reel.is_playing { "Pause" } else { "Play" }}
        data-tip="Play or pause"
        data-tip-keys="Space"
        on.click={replay.play_or_pause()}
      >
        <Icon name={if replay.reel.is_playing { icons.pause } else { icons.play }}/>
      </button>
      <input
        type="range"
        aria-label="Progress"
        min="0"
        max="100"
        value={scene.progress}
        on.input={replay.seek(value)}
      />
      <button
        class="ghost icon"
        aria-label="Later bolt"
        data-tip="Later bolt"
        disabled={index == replay.reel.recordings.size - 1}
        on.click={replay.turn_to(index + 1)}
      >
        <Icon name={icons.chevron_right}/>
      </button>
    </div>
    <div class="actions">
      <button on.click={saving.save_scene(scene)}>
        <Icon name={icons.download}/>"Save picture"
      </button>
      <button on.click={replay.close()}><Icon name={icons.undo_2}/>"Back to the storm"</button>
    </div>
  </section>
}
