// The time of day, and the ways to change it without stirring.
import ./day { dawn, dusk, minute }
import ./winding

pub view ClockPanel() {
  live time = day.clock(winding.now)

  <section aria-label="The day">
    <p class="time">{@time}</p>
    <input
      type="range"
      aria-label="Time of day"
      aria-valuetext={@time}
      min={dawn / minute}
      max={dusk / minute}
      value={winding.now / minute}
      on.input={winding.jump_to(value * minute)}
    />
  </section>
}
