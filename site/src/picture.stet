// The corral from high above. Every layer is drawn from the time alone.
import ./camera { reach }
import ./fences { Fences }
import ./hand
import ./reindeer { Calves, Herd }
import ./winding

pub view Picture() {
  <div class="picture">
    <svg
      viewBox="{-reach} {-reach} {2.0 * reach} {2.0 * reach}"
      role="img"
      aria-label="The herd, seen from above"
      class.held={hand.is_holding}
      on.pointerdown={hand.press(event)}
      on.pointermove={hand.move(event)}
      on.pointerup={hand.lift(event)}
      on.pointercancel={hand.cancel(event)}
    >
      <g class="ground" transform="scale({camera.zoom_at(winding.now)})">
        <Herd now={winding.now}/>
        <Calves now={winding.now}/>
        <Fences now={winding.now}/>
      </g>
    </svg>
  </div>
}
