// The sun's glow on the snow, and the shadows of the fences and the herd.
import ./camera
import ./day { Tick }
import ./family { Family }
import ./fences { corral_posts, pen_walls }
import ./ground { Spot, pen_at }
import ./herd
import ./point { Point, path_through }
import ./sun { Sun }

const fence_height = 11.0
const reindeer_height = 7.0

pub view Daylight(sun: Sun) {
  <div class="daylight" style.--bearing="{sun.bearing}deg" style.--height={sun.height}></div>
}

pub view Glow(sun: Sun) {
  // It follows a rounded square, and so passes outside the pens' names.
  live toward = Point.toward(sun.bearing)
  live at = @toward * ((camera.reach - 28.0) / (@toward.x.powi(4) + @toward.y.powi(4)).pow(0.25))

  <radialGradient id="glow">
    <stop offset="0.09" stop-color="#fffef6"/>
    <stop offset="0.1" stop-color="#ffd489" stop-opacity="0.8"/>
    <stop offset="0.35" stop-color="#ffd9a3" stop-opacity="0.32"/>
    <stop offset="1" stop-color="#ffe2c0" stop-opacity="0"/>
  </radialGradient>
  <circle class="sun" cx={@at.x} cy={@at.y} r="150" fill="url(#glow)"/>
}

pub view Shadows(now: Tick, sun: Sun) {
  live of_fence = sun.shadow(fence_height)
  live herd_spots = herd.grown.map(route => route.spot_at(now))

  <g class="shadows">
    for family in Family.all {
      pen = pen_at(family, now)
      <path d={streaks(corral_posts(family) + pen_walls(pen, steps_per_wall: 8), @of_fence)}/>
      <path
        d="{path_through(pen_walls(pen))}{path_through(corral_posts(family))}"
        transform="translate({@of_fence.coordinates()})"
      />
    }
    <path class="of-herd" d={streaks(@herd_spots, sun.shadow(reindeer_height))}/>
  </g>
}

fn streaks(feet: [Spot], shadow: Point) -> Text {
  streak = shadow.coordinates()
  feet.map(foot => "M{Point.of(foot).coordinates()}l{streak}").join("")
}
