// The paint that gathers in each enclosure, which is as strong as the crowd that's there.
import ./animal { Tally }
import ./day { Tick, dawn, minute }
import ./family { Family }
import ./fences { pen_walls }
import ./ground { Pen, corral_radius, pen_at }
import ./herd
import ./point { path_through, units }
import ./route { Route }

// A petal is glazed at each of these percentages of its spread, so it's deepest at the gate.
const glazes = [100, 72, 44, 18]

const tracks_per_family = 10

pub view Petals(now: Tick, tally: Tally) {
  for family in Family.all {
    <Petal
      pen={pen_at(family, now)}
      strength={F64(tally.in_pen(family)) / F64(family.head_count())}
    />
  }
}

view Petal(pen: Pen, strength: F64) {
  <g
    class="petal {pen.family.name}"
    fill-opacity={0.12 * strength.sqrt()}
    stroke-opacity={0.14 * strength}
  >
    for percent in glazes {
      <path d={path_through(pen_walls(Pen { ..pen, spread: pen.spread * percent / 100 }))}/>
    }
  </g>
  <Tracks family={pen.family} strength={strength}/>
}

// The last lap of some of a family's animals, run yet or not, which shows as the corral clears.
view Tracks(family: Family, strength: F64) {
  live routes = herd.grown.filter(route => route.family == family)[..tracks_per_family]
  live laps = @routes.map(last_lap).join("")

  <path class="tracks {family.name}" d={@laps} stroke-opacity={0.3 * strength * strength}/>
}

fn last_lap(route: Route) -> Text {
  path_through(
    List.filled_by(48, step => route.spot_at(max(route.leaves - step * minute / 2, dawn)))
  )
}

pub view Storm(tally: Tally) {
  live strength = F64(tally.in_corral) / F64(tally.total())

  <radialGradient id="storm">
    <stop offset={0.8 - 0.8 * @strength.sqrt()} stop-opacity="0"/>
    <stop offset={0.85 - 0.45 * @strength} stop-opacity="0.46"/>
    <stop offset="0.86" stop-opacity="0.4"/>
    <stop offset="1" stop-opacity="0"/>
  </radialGradient>
  <circle
    class="storm"
    r={units(corral_radius)}
    fill="url(#storm)"
    fill-opacity={@strength * @strength}
  />
}

// This pales the rest of the herd while one pair is followed, or one family is picked out.
pub view Veil(now: Tick) {
  <g class="veil">
    <circle r={units(corral_radius)}/>
    for family in Family.all { <path d={path_through(pen_walls(pen_at(family, now)))}/> }
  </g>
}
