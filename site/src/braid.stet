// The whole day of a pair as two strands, which lie as far apart as the animals do.
import ./day { Tick, dawn, dusk, minute }
import ./grip { Grip }
import ./ground { corral_radius }
import ./pair { Pair }
import ./point { units }
import ./share { fraction }
import ./span { Span }
import ./story
import ./winding

// A strand has a point at each multiple of this many ticks.
const stride = 250

// The strip is as tall as the corral is wide, so every pair fits on the one scale.
const tallness = units(2 * corral_radius)

pub view Braid(pair: Pair, now: Tick) {
  // It's the view's own, so a drag ends if the braid goes away.
  var hold = Grip()
  live gap = Span.of(pair, now).length()

  <div
    class="braid"
    role="img"
    aria-label="How far {pair.calf_name} is from its mother, all day"
    on.pointerdown={if @hold.press(event) { go_to(event) }}
    on.pointermove={if @hold.is_held_by(event) { go_to(event) }}
    on.pointerup={@hold.lift(event)}
    on.pointercancel={@hold.lift(event)}
    on.lostpointercapture={@hold.lift(event)}
  >
    <svg>
      for (title, tick) in story.milestones(pair) key title {
        <g class="milestone" class.reached={now >= tick}>
          <line x1={across(tick)} x2={across(tick)} y1="20%" y2="50%"/>
          <circle cx={across(tick)} cy="20%" r="4"/>
        </g>
      }
      <Strands pair={pair}/>
      <g class="present">
        <line x1={across(now)} x2={across(now)} y1="0" y2="100%"/>
        <circle class="her-bead" cx={across(now)} cy={down(-@gap / 2.0)} r="4.5"/>
        <circle
          class="its-bead"
          cx={across(now)}
          cy={down(@gap / 2.0)}
          r="2.8"
          style.--paint={fraction(pair.paint_at(now))}
        />
      </g>
    </svg>
    <p class="hours">
      for tick in [dawn, dusk / 2, dusk] { <span>{day.clock(tick)}</span> }
    </p>
  </div>
}

// These aren't told the time, so they keep their shape and aren't worked out again as it passes.
// They're drawn in minutes across, and in the ground's units down from the strip's middle.
view Strands(pair: Pair) {
  live gaps = List.filled_by(dusk / stride + 1, step => Span.of(pair, step * stride).length())
  live hers = strand(@gaps.map(gap => -gap / 2.0))
  live its = strand(@gaps.map(gap => gap / 2.0))

  <svg viewBox="0 {-tallness / 2.0} {dusk / minute} {tallness}" preserveAspectRatio="none">
    <linearGradient id="soaking" gradientUnits="userSpaceOnUse" x1="0" x2={dusk / minute}>
      <stop class="bare" offset={across(pair.lap_ends())}/>
      <stop class="painted" offset={across(pair.fully_painted())}/>
    </linearGradient>
    <path class="between" d="M{@hers.join(" ")} {@its.reversed().join(" ")}Z"/>
    <path class="her-strand" d="M{@hers.join(" ")}"/>
    <path class="its-strand" d="M{@its.join(" ")}" stroke="url(#soaking)"/>
  </svg>
}

fn strand(depths: [F64]) -> List<Text> {
  List.filled_by(
    depths.size,
    step => "{F64(step * stride) / F64(minute)} {depths[step].to_fixed(1)}",
  )
}

fn go_to(event: PointerEvent) { winding.jump_to(nearest_minute(event.x / event.width)) }

// The minute at this fraction of the way along the strip, or at the end that it's beyond.
fn nearest_minute(along: F64) -> Tick {
  (along * F64(dusk / minute)).round().to_int_clamped(dawn / minute, dusk / minute) * minute
}

expect [-0.3, 0.0013, 0.0014, 0.5, 0.9987, 7.0].map(nearest_minute)
  == [dawn, dawn, minute, 180 * minute, dusk, dusk]

fn across(tick: Tick) -> Text { "{(100.0 * F64(tick) / F64(dusk)).to_fixed(4)}%" }
fn down(depth: F64) -> Text { "{(50.0 + 100.0 * depth / tallness).to_fixed(2)}%" }
