// The frame that the ledger's charts share. Each is as wide as the month, with a label at its left.
import ../clock
import ../rules/calendar { days_a_month, hours_a_month }

// The children are drawn in hours across, and in `height` units down.
pub view Strip(label: Str, description: Str, children: view(), height: Int = 18, ...div) {
  <div class="strip" ...>
    <span class="label">{label}</span>
    <svg
      viewBox="0 0 {hours_a_month} {height}"
      preserveAspectRatio="none"
      style.height="{height}px"
      role="img"
      aria-label={description}
    >
      <rect class="past" width={clock.hour} height={height}/>
      children()
    </svg>
  </div>
}

pub view DayAxis() {
  <div class="strip" aria-hidden="true">
    <span class="label note">"Day"</span>
    <div class="days">
      for day in 1..=days_a_month {
        <span>
          if day == 1 or day % 5 == 0 { "{day}" }
        </span>
      }
    </div>
  </div>
}
