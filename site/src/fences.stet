// The corral's timber fence and the pens' cloth walls, drawn from the measures in ground.stet.
import ./day { Tick }
import ./family { Family }
import ./ground { Pen, Spot, corral_radius, full_turn, gate_bearing, gate_half_width, pen_at }
import ./point { Point, path_through }
import ./share { Share, mix, whole }

const posts_between_gates = 13

// The shares from none to the whole, in this many even steps.
fn steps(count: Size) -> List<Share> { List.filled_by(count + 1, step => step * whole / count) }

// The posts of the corral, clockwise from this family's gate to the next.
pub fn corral_posts(family: Family) -> List<Spot> {
  first = gate_bearing(family) + gate_half_width
  last = gate_bearing(family) + full_turn / Family.all.size - gate_half_width
  steps(posts_between_gates - 1)
    .map(share => Spot { bearing: mix(first, last, share), radius: corral_radius })
}

// A pen's walls, from one gatepost around its tip to the other.
pub fn pen_walls(pen: Pen, steps_per_wall: Size = 24) -> List<Spot> {
  outward = steps(steps_per_wall)
  outward.map(along => pen.spot(along, 0)) + outward.reversed().map(along => pen.spot(along, whole))
}

pub view Fences(now: Tick) {
  for family in Family.all {
    <g class="{family.name}">
      <PenWalls pen={pen_at(family, now)}/>
      <CorralFence family={family}/>
    </g>
  }
}

view PenWalls(pen: Pen) {
  <path class="cloth" d={path_through(pen_walls(pen))}/>
  <path class="stakes" d={dots(pen_walls(pen, steps_per_wall: 8))}/>
}

view CorralFence(family: Family) {
  live posts = corral_posts(family)

  <path class="rails" d={path_through(@posts)}/>
  <path class="posts" d={dots(@posts)}/>
  <path class="gateposts" d={dots([@posts[0], @posts[posts_between_gates - 1]])}/>
}

// A line of no length is drawn as a dot, since its ends are round.
fn dots(spots: [Spot]) -> Text {
  spots.map(spot => "M{Point.of(spot).coordinates()}h0").join("")
}
