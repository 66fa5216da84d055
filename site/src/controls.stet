// The bar that winds the month forward and back.
import icons { Icon }
import ./clock { Speed }
import ./rules/calendar { hours_a_month }
import ./words

pub view Controls() {
  <div class="controls">
    <button class="primary play" on.click={clock.play_or_pause()}>
      if clock.is_playing {
        <Icon name={icons.pause}/>
        "Pause"
      } else {
        <Icon name={icons.play}/>
        if clock.is_over { "Replay" } else { "Play" }
      }
    </button>
    <div class="segmented" role="group" aria-label="Speed">
      for speed in Speed.all {
        <button aria-pressed={speed == clock.speed} on.click={clock.set_speed(speed)}>
          {speed.label}
        </button>
      }
    </div>
    <strong class="now">{words.moment(clock.hour)}</strong>
    <input
      type="range"
      aria-label="Time"
      aria-valuetext={words.moment(clock.hour)}
      min="0"
      max={hours_a_month}
      value={clock.hour}
      on.input={clock.go_to(value)}
    />
    <button
      aria-label="Skip to the end"
      disabled={clock.is_over}
      on.click={clock.go_to(hours_a_month)}
    >
      <Icon name={icons.skip_forward}/>
      <span class="skip">"Skip to the end"</span>
    </button>
  </div>
}
