// What the picture is painted with, in each of its two views. No layer remembers an earlier frame.
import ./breath { BreathClouds, HerdPlumes }
import ./camera { Camera, Framing, reach }
import ./day { Tick }
import ./family { Family }
import ./fences { Fences }
import ./following
import ./hand
import ./herd
import ./light { Glow, Shadows }
import ./pen_name { PenName }
import ./reindeer { BoldFamily, Calves, CloseHerd, Herd }
import ./stains { Petals, Storm, Veil }
import ./trails { CalfRing, CloseTrails, Trails }
import ./watercolor { Sheet, Watercolor }
import ./weather { Snowfall }
import ./winding
import ./woods { Woods }

// What's on the ground moves with the camera. What's behind it or in front is fixed in the frame.
type Plane = behind | ground | in_front

// These go from the bottom up.
table Layer     | plane: Plane | in_wide: Bool | in_close: Bool {
  sheet         | :behind      | false         | true
  woods         | :ground      | true          | true
  petals        | :ground      | true          | true
  shadows       | :ground      | true          | true
  herd          | :ground      | true          | false
  watercolor    | :ground      | false         | true
  close_herd    | :ground      | false         | true
  storm         | :ground      | true          | true
  breath_clouds | :ground      | true          | true
  snowfall      | :ground      | true          | true
  herd_plumes   | :ground      | false         | true
  hovered_ring  | :ground      | true          | true
  calves        | :ground      | true          | true
  veil          | :ground      | true          | true
  bold_family   | :ground      | true          | false
  fences        | :ground      | true          | true
  trails        | :ground      | true          | false
  close_trails  | :ground      | false         | true
  glow          | :in_front    | true          | false
  pen_names     | :in_front    | true          | false
}

fn Layer.is_in(self, framing: Framing) -> Bool {
  match framing {
    :wide => @in_wide
    :close => @in_close
  }
}

// A layer that both views have is kept as the view changes, so the veil doesn't fade in again.
pub view Layers(framing: Framing) {
  live shown = Layer.all.filter(layer => layer.is_in(framing))

  <Stack layers={@shown} plane={:behind}/>
  <g clip-path={if @shown.has(:sheet) { "url(#sheet)" } else { "none" }}>
    <g class="ground" transform={following.camera_now.transform()}>
      <Stack layers={@shown} plane={:ground}/>
    </g>
  </g>
  <Stack layers={@shown} plane={:in_front}/>
}

view Stack(layers: [Layer], plane: Plane) {
  for layer in layers.filter(layer => layer.plane == plane) key layer {
    <Painted layer={layer} now={winding.now} lens={following.camera_now}/>
  }
}

view Painted(layer: Layer, now: Tick, lens: Camera) {
  match layer {
    :sheet => <Sheet/>
    :woods => <Woods sun={winding.sun_now} horizon={1.2 * reach / camera.zoom_at(now)}/>
    :petals => <Petals now={now} tally={winding.tally}/>
    :shadows => <Shadows now={now} sun={winding.sun_now}/>
    :herd => <Herd now={now}/>
    :watercolor => <Watercolor now={now} lens={lens}/>
    :close_herd => <CloseHerd now={now} lens={lens}/>
    :storm => <Storm tally={winding.tally}/>
    :breath_clouds => <BreathClouds now={now}/>
    :snowfall => <Snowfall now={now}/>
    :herd_plumes => <HerdPlumes now={now} lens={lens}/>
    :hovered_ring => if hand.hovered is :calf(calf) {
      <Thinned><CalfRing pair={herd.pairs[calf]} now={now}/></Thinned>
    }
    :calves => <Calves now={now} framing={following.framing}/>
    :veil => if following.has_subject { <Veil now={now}/> }
    :bold_family => if following.picked_family is some(family) {
      <BoldFamily family={family} now={now}/>
    }
    :fences => <Fences now={now}/>
    :trails => if following.followed_pair is some(pair) {
      <Thinned><Trails pair={pair} now={now}/></Thinned>
    }
    :close_trails => if following.followed_pair is some(pair) {
      <Thinned><CloseTrails pair={pair} now={now}/></Thinned>
    }
    :glow => <Glow sun={winding.sun_now}/>
    :pen_names => for family in Family.all { <PenName family={family} now={now}/> }
  }
}

// Lines that are multiplied by --thinning are as thin up close as they are in the wide view.
view Thinned(children: view()) {
  <g style.--thinning={camera.zoom_at(winding.now) / following.camera_now.zoom}>children()</g>
}
