// The buttons that play the dance.
import icons { Icon }
import ../state/playback { Tempo }
import ../state/studio

pub view Transport() {
  live beats = studio.dance.beats()

  <div class="transport" role="group" aria-label="Playback">
    <button class="primary play" disabled={@beats == 0} on.click={playback.play_or_pause()}>
      if playback.is_playing {
        <Icon name={icons.pause}/>"Pause"
      } else {
        <Icon name={icons.play}/>"Play"
      }
    </button>
    <button
      class="ghost icon"
      aria-label="Back to the start"
      data-tip="Back to the start"
      on.click={playback.scrub(0.0)}
    >
      <Icon name={icons.skip_back}/>
    </button>
    <span id="beat" class="beat">
      if playback.beat < @beats {
        "Beat {playback.beat + 1} of {@beats}"
      } else if @beats > 0 {
        "The end!"
      }
    </span>
    <button
      class="ghost icon"
      aria-label="Sound"
      data-tip="Sound"
      aria-pressed={playback.has_sound}
      on.click={playback.toggle_sound()}
    >
      if playback.has_sound { <Icon name={icons.volume_2}/> } else { <Icon name={icons.volume_x}/> }
    </button>
    <div class="segmented" role="group" aria-label="Speed">
      for tempo in Tempo.all {
        <button
          aria-label={tempo.label}
          data-tip={tempo.label}
          aria-pressed={tempo == playback.tempo}
          on.click={playback.set_tempo(tempo)}
        >
          match tempo {
            :slow => <Icon name={icons.snail}/>
            :medium => <Icon name={icons.footprints}/>
            :fast => <Icon name={icons.rocket}/>
          }
        </button>
      }
    </div>
  </div>
}
