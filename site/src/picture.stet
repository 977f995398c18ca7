// The corral from high above, in a frame that hears the pointer.
import ./camera { reach }
import ./day { minute }
import ./following
import ./hand
import ./invitation { Invitation }
import ./layers { Layers }
import ./winding

pub view Picture() {
  live is_inviting =
    not hand.has_stirred and winding.now < 20 * minute and not following.has_subject

  <div class="picture">
    <svg
      viewBox="{-reach} {-reach} {2.0 * reach} {2.0 * reach}"
      role="img"
      aria-label="The herd, seen from above"
      class.close={following.framing is :close}
      class.held={hand.is_holding}
      class.over-target={hand.hovered is not :snow}
      on.pointerleave={hand.leave()}
      on.pointerdown={hand.press(event)}
      on.pointermove={hand.move(event)}
      on.pointerup={hand.lift(event)}
      on.pointercancel={hand.cancel(event)}
      on.lostpointercapture={hand.cancel(event)}
    >
      <Layers framing={following.framing}/>
    </svg>
    if @is_inviting { <Invitation/> }
  </div>
}
