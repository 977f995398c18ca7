// The corral from high above. No layer remembers an earlier frame.
import ./animal { Tally }
import ./breath { BreathClouds, HerdPlumes }
import ./camera { reach }
import ./day { Tick, minute }
import ./family { Family }
import ./fences { Fences }
import ./following
import ./hand
import ./herd
import ./invitation { Invitation }
import ./light { Glow, Shadows }
import ./pen_name
import ./point { Point }
import ./reindeer { BoldFamily, Calves, CloseHerd, Herd }
import ./stains { Petals, Storm, Veil }
import ./sun { Sun }
import ./trails { CloseTrails, Halo, Trails }
import ./watercolor { Sheet, Watercolor }
import ./weather { Snowfall }
import ./winding
import ./woods { Woods }

pub view Picture() {
  live is_inviting =
    not hand.has_stirred and winding.now < 20 * minute and not following.has_subject

  <div class="picture">
    <svg
      viewBox="{-reach} {-reach} {2.0 * reach} {2.0 * reach}"
      role="img"
      aria-label="The herd, seen from above"
      class.close={following.framing is :close}
      class.held={hand.is_holding}
      class.over-target={hand.hovered is not :snow}
      on.pointerleave={hand.leave()}
      on.pointerdown={hand.press(event)}
      on.pointermove={hand.move(event)}
      on.pointerup={hand.lift(event)}
      on.pointercancel={hand.cancel(event)}
      on.lostpointercapture={hand.cancel(event)}
    >
      if following.framing is :close { <Sheet/> }
      <g clip-path={if following.framing is :close { "url(#sheet)" } else { "none" }}>
        <Ground now={winding.now} tally={winding.tally} sun={winding.sun_now}/>
      </g>
      if following.framing is :wide {
        <Glow sun={winding.sun_now}/>
        for family in Family.all { <PenName family={family} now={winding.now}/> }
      }
    </svg>
    if @is_inviting { <Invitation/> }
  </div>
}

view Ground(now: Tick, tally: Tally, sun: Sun) {
  live lens = following.camera_now

  // Lines that are multiplied by this are as thin up close as they are in the wide view.
  live thinning = camera.zoom_at(now) / @lens.zoom

  <g class="ground" transform={@lens.transform()}>
    <Woods sun={sun} horizon={1.2 * reach / camera.zoom_at(now)}/>
    <Petals now={now} tally={tally}/>
    <Shadows now={now} sun={sun}/>
    if following.framing is :close {
      <Watercolor now={now} lens={@lens}/>
      <CloseHerd now={now} lens={@lens}/>
    } else {
      <Herd now={now}/>
    }
    <Storm tally={tally}/>
    <BreathClouds now={now}/>
    <Snowfall now={now}/>
    if following.framing is :close { <HerdPlumes now={now} lens={@lens}/> }
    if hand.hovered is :calf(calf) {
      <g style.--thinning={@thinning}>
        <Halo at={Point.of(herd.pairs[calf].calf_spot_at(now))} radius={10.0}/>
      </g>
    }
    <Calves now={now} framing={following.framing}/>
    if following.has_subject { <Veil now={now}/> }
    if following.picked_family is some(family) { <BoldFamily family={family} now={now}/> }
    <Fences now={now}/>
    if following.followed_pair is some(pair) {
      <g style.--thinning={@thinning}>
        if following.framing is :close {
          <CloseTrails pair={pair} now={now}/>
        } else {
          <Trails pair={pair} now={now}/>
        }
      </g>
    }
  </g>
}

// A name lies across its pen's tip, whichever way up is easier to read.
view PenName(family: Family, now: Tick) {
  live at = pen_name.middle(family, now)
  live tilt = (family.gate_degrees + 90) % 180 - 90

  <text class="{family.name}" transform="translate({@at.coordinates()}) rotate({@tilt})">
    {family.title}
  </text>
}
