// The lines and labels of a time axis, which fill the plot that they're put in.
import ../axes { Period }
import ../simulation/clock

pub view TimeGrid(period: Period) {
  for tick in period.ticks() {
    <div class="tick" style.--at="{period.place(tick)}%"><span>{clock.time_text(tick)}</span></div>
  }
}
