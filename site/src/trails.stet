// The paths of a calf and its mother through the day.
import ./animal { Animal }
import ./day { Tick, dusk, minute }
import ./ground { Pen, pen_at }
import ./pair { Pair }
import ./point { Point }
import ./reindeer { Calf, dab }

// A path has a point at each multiple of this many ticks.
const stride = 400

// The latest stretch is drawn boldest.
const fresh_strides: Int = 20 * minute / stride

pub view Trails(pair: Pair, now: Tick) {
  live pen = pen_at(pair.mother.family, now)

  <g class="trails {pair.mother.family.name}">
    <g class="of-mother"><Trail animal={:grown(pair.mother)} now={now} pen={@pen}/></g>
    <g class="of-calf"><Trail animal={:calf(pair)} now={now} pen={@pen}/></g>
    <Halo at={Point.of(pair.mother.spot_at(now))} radius={17.0}/>
    <Halo at={Point.of(pair.calf_spot_at(now))} radius={10.0}/>
    <path class="mother" d={dab(pair.mother, now)}/>
    <Calf pair={pair} now={now}/>
  </g>
}

view Trail(animal: Animal, now: Tick, pen: Pen) {
  live spots = List.filled_by(dusk / stride + 1, step => animal.spot_at(step * stride))
  live points = @spots.map(spot => Point.of(spot).coordinates())
  live here = Point.of(animal.spot_at(now)).coordinates()
  live passed = now / stride + 1

  // The way ahead stops just short of the pen's wall, until that has been let out further.
  live open_ahead =
    @spots[@passed..].find_where(spot => not (spot.is_in_corral() or spot.is_in_pen(pen)))
  live end = if @open_ahead is some(strides) { @passed + max(0, strides - 1) } else { @spots.size }

  <path class="ahead" d="M{@here} {@points[@passed..@end].join(" ")}"/>
  <path class="behind" d="M{@points[..@passed].join(" ")} {@here}"/>
  <path class="fresh" d="M{@points[max(0, @passed - fresh_strides)..@passed].join(" ")} {@here}"/>
}

pub view Halo(at: Point, radius: F64) {
  <circle class="halo" cx={at.x} cy={at.y} r={radius}/>
}
