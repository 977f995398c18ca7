// Up close, an animal's wash is a string of blots. Each is laid on the snow as the animal passes,
// and stays where it is while it dries away.
import random
import ./camera { Camera, reach }
import ./day { Tick }
import ./point { Point }
import ./reindeer { Coat, coats, track }
import ./route { Route }
import ./shapes
import ./share { ease, fraction, progress, whole }

// A blot lasts this long. Each animal has two, which are half a life apart.
const blot_life = 5_600
const blots_each = 2

// A blot is centered where the animal was this long before, so that it lies behind and not ahead.
const lag = 250

// No part of a blot is further than this from its middle.
const blot_radius = 33.0

// Each blot has its own ragged outline, and is drawn out along one of these headings.
const headings = 48
const degrees_per_heading = 7.5
const outlines: List<Text> = List.filled_by(headings, ragged_outline)

fn ragged_outline(heading: Size) -> Text {
  var rng = random.new(heading), edge = List.filled_by(5, _ => 0.55 + 0.45 * rng.float())

  // Each pass splits every stretch of the edge, and pushes its middle in or out.
  for roughness in [0.55, 0.42, 0.26] {
    var finer = List<F64>()
    for i, radius in edge {
      finer.push(radius)
      finer.push((radius + edge[(i + 1) % edge.size]) / 2.0 + roughness * (rng.float() - 0.5))
    }

    edge = finer
  }

  degrees = F64(heading) * degrees_per_heading
  (along, across) = (Point.toward(degrees) * 25.0, Point.toward(degrees + 90.0) * 14.0)
  shapes.rounded(List.filled_by(edge.size, i => {
    around = Point.toward(360.0 * F64(i) / F64(edge.size)) * edge[i]
    along * around.y + across * around.x
  }))
}

pub view Watercolor(now: Tick, lens: Camera) {
  <g class="blots">
    // The layers take turns, so that the paint doesn't all come and go at once.
    for layer in 0..blots_each * coats.size {
      age = (now + layer * blot_life / (blots_each * coats.size)) % blot_life
      <Blots coat={coats[layer % coats.size]} laid={now - age} strength={wetness(age)} lens={lens}/>
    }
  </g>
}

view Blots(coat: Coat, laid: Int, strength: F64, lens: Camera) {
  live blots = coat.routes.map(route => Blot.of(route, laid - lag))
  live in_view = @blots.filter(blot => lens.sees(blot.at, blot_radius)).map(blot => blot.path)

  <path
    class="{coat.family.name}"
    d={@in_view.join("")}
    fill-opacity={0.16 * strength}
    stroke-opacity={0.36 * strength}
  />
}

// A blot soaks in quickly and dries slowly, so it never appears or vanishes all at once.
fn wetness(age: Int) -> F64 {
  soaked = ease(progress(age, 0, blot_life / 7))
  dried = ease(progress(age, blot_life / 7, blot_life))
  fraction(soaked) * fraction(whole - dried)
}

data Blot { at: Point, path: Text }

fn Blot.of(route: Route, time: Int) -> Blot {
  at = Point.of(track(route, time))
  degrees = (at - Point.of(track(route, time - lag))).degrees()

  // Either end may lead, so that neighbors' blots differ.
  heading = (degrees / degrees_per_heading).round().to_int_clamped() + route.sway % 2 * headings / 2
  Blot { at, path: "M{at.coordinates()}{outlines[heading.floor_mod(headings)]}" }
}

// Up close the ground runs on past the frame, so it's painted on a sheet that's torn off just
// inside it. That keeps it from under the page's words.
pub view Sheet() {
  <clipPath id="sheet"><path d={sheet_outline}/></clipPath>
  <path class="sheet" d={sheet_outline}/>
}

const sheet_outline: Text = tear_sheet()

fn tear_sheet() -> Text {
  var rng = random.new(8), corners = List<Point>(), depth = 0.0
  for side in 0..4 {
    (outward, along) = (Point.toward(90.0 * F64(side)), Point.toward(90.0 * F64(side + 1)))
    for step in -24..=24 {
      depth = 0.6 * depth + 6.0 * rng.float()
      corners.push(outward * (reach - 2.0 - depth) + along * (F64(step) * 20.0))
    }
  }

  "M0 0{shapes.rounded(corners)}"
}
