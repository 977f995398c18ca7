// Stands of spruce between the pens, which are known mostly by their long shadows.
import random
import ./family { Family }
import ./point { Point }
import ./sun { Sun }

data Tree { foot: Point, spread: F64, twist: F64 }

const trees_per_stand = 7
const trees = plant_trees()

// One edge of a spruce, as pairs of the way up it and the way out from its trunk.
const profile = [
  (0.0, 0.15), (0.12, 0.15), (0.1, 1.0), (0.36, 0.42), (0.33, 0.8), (0.58, 0.27), (0.55, 0.55),
  (0.78, 0.13), (0.76, 0.3), (1.0, 0.0),
]

fn plant_trees() -> List<Tree> {
  var rng = random.new(5), planted = List<Tree>()
  for family in Family.all {
    for row in 0..trees_per_stand {
      bearing = F64(family.gate_degrees + 36) + (rng.float() - 0.5) * F64(14 + 2 * row)
      foot = Point.toward(bearing) * (262.0 + 44.0 * F64(row) + 20.0 * rng.float())
      planted.push(Tree { foot, spread: 7.0 + 8.0 * rng.float(), twist: 360.0 * rng.float() })
    }
  }

  planted
}

// The trees fade into mist at `horizon`, which keeps them from under the page's words.
pub view Woods(sun: Sun, horizon: F64) {
  <Mist id="misty-shade" horizon={horizon}/>
  <Mist id="misty-needles" horizon={horizon}/>
  <path
    d={trees.map(tree => tree.shadow(sun)).join("")}
    fill="url(#misty-shade)"
    fill-opacity="0.18"
  />
  <g fill="url(#misty-needles)" fill-opacity="0.36">
    for i, scale in [1.0, 0.75, 0.42] key i {
      <path d={trees.map(tree => tree.whorl(scale)).join("")}/>
    }
  </g>
}

view Mist(id: Literal, horizon: F64) {
  <radialGradient id={id} gradientUnits="userSpaceOnUse" cx="0" cy="0" r={horizon}>
    <stop offset="0.78"/>
    <stop offset="1" stop-opacity="0"/>
  </radialGradient>
}

// A ring of boughs, which is a star from above.
fn Tree.whorl(self, scale: F64) -> Text {
  polygon(List.filled_by(18, corner => {
    reach = if corner % 2 == 0 { 0.9 + 0.15 * (@twist * F64(corner)).sin() } else { 0.5 }
    @foot + Point.toward(@twist * scale + 20.0 * F64(corner)) * (@spread * scale * reach)
  }))
}

fn Tree.shadow(self, sun: Sun) -> Text {
  (up, out) = (sun.shadow(3.0 * @spread), Point.toward(sun.bearing + 90.0) * @spread)
  right = profile.map(((height, width)) => @foot + up * height + out * width)
  left = profile.reversed().map(((height, width)) => @foot + up * height - out * width)
  polygon(right + left)
}

fn polygon(corners: [Point]) -> Text { "M{corners.map(corner => corner.coordinates()).join("L")}Z" }
