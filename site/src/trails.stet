// The paths of a calf and its mother through the day.
import ./animal { Animal }
import ./breath { PairPlumes }
import ./day { Tick, dawn, dusk, minute }
import ./ground { Pen, pen_at }
import ./pair { Pair }
import ./point { Point }
import ./pose { Pose }
import ./reindeer { Calf, dab }
import ./shapes

// A path has a point at each multiple of this many ticks.
const stride = 400
const close_stride = 80

// The latest stretch is drawn boldest.
const fresh_time = 20 * minute
const fresh_strides: Int = fresh_time / stride

pub view Trails(pair: Pair, now: Tick) {
  live pen = pen_at(pair.mother.family, now)

  <g class="trails {pair.mother.family.name}">
    <g class="of-mother"><Trail animal={:grown(pair.mother)} now={now} pen={@pen}/></g>
    <g class="of-calf"><Trail animal={:calf(pair)} now={now} pen={@pen}/></g>
    <PairRings pair={pair} now={now}/>
    <path class="mother" d={dab(pair.mother, now)}/>
    <Calf pair={pair} now={now} framing={:wide}/>
  </g>
}

view Trail(animal: Animal, now: Tick, pen: Pen) {
  live spots = List.filled_by(dusk / stride + 1, step => animal.spot_at(step * stride))
  live points = @spots.map(spot => Point.of(spot).coordinates())
  live here = Point.of(animal.spot_at(now)).coordinates()
  live passed = now / stride + 1

  // The way ahead stops just short of the pen's wall, until that has been let out further.
  live open_ahead =
    @spots[@passed..].find_where(spot => not (spot.is_in_corral() or spot.is_in_pen(pen)))
  live end = if @open_ahead is some(strides) { @passed + max(0, strides - 1) } else { @spots.size }

  <path class="ahead" d="M{@here} {@points[@passed..@end].join(" ")}"/>
  <path class="behind" d="M{@points[..@passed].join(" ")} {@here}"/>
  <path class="fresh" d="M{@points[max(0, @passed - fresh_strides)..@passed].join(" ")} {@here}"/>
}

// Up close, each path is only its latest stretch. So that neither animal is hidden where they
// cross, the rings go under both, the calf has a white rim, and its mother's outline goes over it.
pub view CloseTrails(pair: Pair, now: Tick) {
  live placed = Pose.of(:grown(pair.mother), now, :close).transform()

  <g class="trails {pair.mother.family.name}">
    <PairRings pair={pair} now={now}/>
    <g class="of-mother"><path class="fresh" d={fresh_path(:grown(pair.mother), now)}/></g>
    <g class="of-calf"><path class="fresh" d={fresh_path(:calf(pair), now)}/></g>
    <PairPlumes pair={pair} now={now}/>
    <path class="mother wet" d={shapes.close_reindeer} transform={@placed}/>
    <path
      class="rim"
      d={shapes.close_calf}
      transform={Pose.of(:calf(pair), now, :close).transform()}
    />
    <Calf pair={pair} now={now} framing={:close}/>
    <path class="her-outline" d={shapes.close_reindeer} transform={@placed}/>
  </g>
}

fn fresh_path(animal: Animal, now: Tick) -> Text {
  start = max(now - fresh_time, dawn)
  between = List.filled_by(now / close_stride - start / close_stride, step => {
    (start / close_stride + 1 + step) * close_stride
  })

  ticks = [start] + between + [now]
  "M{ticks.map(tick => Point.of(animal.spot_at(tick)).fine_coordinates()).join(" ")}"
}

view PairRings(pair: Pair, now: Tick) {
  <Halo at={Point.of(pair.mother.spot_at(now))} radius={17.0}/>
  <CalfRing pair={pair} now={now}/>
}

pub view CalfRing(pair: Pair, now: Tick) {
  <Halo at={Point.of(pair.calf_spot_at(now))} radius={10.0}/>
}

view Halo(at: Point, radius: F64) {
  <circle class="halo" cx={at.x} cy={at.y} r={radius}/>
}
