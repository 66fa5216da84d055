// Which moment of the month is on show, and how fast it's moving on.
import ./rules/calendar { Hour, hours_a_month }

pub table Speed | label: Str | hours_a_second: F64 {
  easy          | "1×"       | 2.0
  brisk         | "3×"       | 6.0
  racing        | "10×"      | 20.0
}

// The hours since the first dawn, with the part of an hour that makes canoes glide.
pub var time = 0.0
pub var is_playing = false
pub var speed = Speed.easy

pub live hour: Hour = @time.floor().to_int_clamped(0, hours_a_month)
pub live is_over = @hour == hours_a_month

pub fn set_speed(chosen: Speed) { @speed = chosen }

// At the month's end, playing starts again from the first dawn.
pub fn play_or_pause() {
  if @is_over { @time = 0.0 }
  @is_playing = not @is_playing
}

// Stops the clock at this hour, or at the nearest that the month has.
pub fn go_to(wanted: Int) {
  @is_playing = false
  @time = F64(wanted.clamp(0, hours_a_month))
}

task tick {
  run while @is_playing

  var last_frame = await Window.next_frame()
  while not @is_over {
    now = await Window.next_frame()

    // A hidden tab gets no frames, so a long gap counts as a short one.
    seconds = min(now - last_frame, 250.0) / 1000.0
    last_frame = now
    @time = min(@time + seconds * @speed.hours_a_second, F64(hours_a_month))
  }

  @is_playing = false
}
