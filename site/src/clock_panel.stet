// The time of day, and the ways to change it without stirring.
import icons { Icon }
import ./day { dawn, dusk, minute }
import ./following
import ./room { Room }
import ./story
import ./winding

pub view ClockPanel() {
  live time = day.clock(winding.now)

  <section class="clock-panel" aria-label="The day">
    <p class="time">{@time}</p>
    <p class="caption">
      match following.picked_family {
        some(family) => "{story.of_family(family, winding.tally)}"
        none => "{story.of_herd(winding.tally)}"
      }
    </p>
    <Room class="room" sentences={story.all_of_herd}/>
    <input
      type="range"
      aria-label="Time of day"
      aria-valuetext={@time}
      min={dawn / minute}
      max={dusk / minute}
      value={winding.now / minute}
      on.input={winding.jump_to(value * minute)}
    />
    <div class="row">
      <button
        disabled={winding.now == dusk}
        on.click={if winding.is_playing { winding.stop() } else { winding.play() }}
      >
        <Icon name={if winding.is_playing { icons.pause } else { icons.play }}/>
        if winding.is_playing { "Pause" } else { "Play" }
      </button>
      <button disabled={winding.now == dawn} on.click={winding.rush_to(dawn)}>
        <Icon name={icons.rotate_ccw}/>
        "Wind back"
      </button>
    </div>
  </section>
}
