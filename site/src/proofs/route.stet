// How far a route can move in a tick, and how far it can be from its neighbor. Each proof follows
// a formula of route.stet from the inside out, and bounds one mix at a time.
part of route

spec fn Route.drifting(self, now: Tick) -> Share {
  progress(now, @leaves - drift_time, @leaves - turn_time)
}

spec fn Route.turning(self, now: Tick) -> Share { progress(now, @leaves - turn_time, @leaves) }

spec fn Route.radius_before_turn(self, now: Tick) -> Int {
  mix(@radius_in_whirl(now), mix(15_500, 18_000, @lane), ease(@drifting(now))) - @inset
}

proof fn circles_gently(route: Route, now: Tick, next: Tick) {
  require next == now + 1 and next <= route.leaves
  claim 0 <= route.angle_left(now) - route.angle_left(next) <= 14
}

proof fn weaves_gently(route: Route, now: Tick, next: Tick) {
  require next == now + 1 and next <= route.leaves
  claim gap(route.radius_in_whirl(now), route.radius_in_whirl(next)) <= 10

  spec (weave, next_weave) = (now + route.sway, next + route.sway)
  share.wave_moves(weave, next_weave, 23 * minute, 109)
  spec weaving = mix(route.lane, wave(weave, 23 * minute), 900)
  spec next_weaving = mix(route.lane, wave(next_weave, 23 * minute), 900)

  spec offset = gate_bearing(route.family) + 9 * route.lane
  spec roll = offset - route.angle_left(now) - 4 * now
  spec next_roll = offset - route.angle_left(next) - 4 * next
  circles_gently(route, now, next)
  share.wave_moves(roll, next_roll, full_turn / 3, 209)
  spec (swell, next_swell) = (wave(roll, full_turn / 3), wave(next_roll, full_turn / 3))
  share.mix_shifts((weaving, swell), (next_weaving, next_swell), 700)
  spec (rolling, next_rolling) = (mix(weaving, swell, 700), mix(next_weaving, next_swell, 700))

  spec (opened, next_opened) = (progress(now, dawn, 2 * dusk), progress(next, dawn, 2 * dusk))
  share.mix_moves((rolling, whole, opened), (next_rolling, whole, next_opened), whole)
  share.mix_slides(
    1_500,
    20_200,
    mix(rolling, whole, opened),
    mix(next_rolling, whole, next_opened),
    18_700,
  )
}

proof fn drifts_gently(route: Route, now: Tick, next: Tick) {
  require next == now + 1 and next <= route.leaves
  claim gap(route.radius_in_corral(now), route.radius_in_corral(next)) <= 34

  spec edge = mix(15_500, 18_000, route.lane)
  weaves_gently(route, now, next)
  share.progress_moves(now, route.leaves - drift_time, route.leaves - turn_time, 1)
  share.ease_moves(route.drifting(now), route.drifting(next))
  share.mix_moves(
    (route.radius_in_whirl(now), edge, ease(route.drifting(now))),
    (route.radius_in_whirl(next), edge, ease(route.drifting(next))),
    corral_radius,
  )

  share.progress_moves(now, route.leaves - turn_time, route.leaves, 4)
  share.ease_moves(route.turning(now), route.turning(next))
  share.mix_moves(
    (route.radius_before_turn(now), corral_radius - 1, ease_in(route.turning(now))),
    (route.radius_before_turn(next), corral_radius - 1, ease_in(route.turning(next))),
    corral_radius,
  )
}

pub proof fn whirls_gently(route: Route, now: Tick, next: Tick) {
  require next == now + 1 and not route.has_left(next)
  claim gap(route.spot_at(now).radius, route.spot_at(next).radius) <= 34
  claim gap(route.spot_at(now).bearing, route.spot_at(next).bearing) <= 14

  circles_gently(route, now, next)
  drifts_gently(route, now, next)
}

proof fn steps_through_the_gate(route: Route, now: Tick, next: Tick) {
  require next == now + 1 and next == route.leaves
  claim route.spot_at(now).is_a_step_from(route.spot_at(next))

  circles_gently(route, now, next)
  prove route.radius_in_corral(next) == corral_radius - 1
  prove route.spot_at(next)
    == Spot { bearing: route.bearing_in_corral(next), radius: corral_radius }
}

// The four shares from which `spot_in_pen` works out an animal's place.
spec data Eddy { size: Share, outward: Share, sideways: Share, entered: Share } where size <= 4_200

spec fn Route.phase(self, now: Tick) -> Int { now - @leaves + 2 * @lap_time / 6 }

spec fn Route.eddy_at(self, now: Tick) -> Eddy {
  Eddy {
    size: mix(700, mix(2_200, 4_200, pen_at(@family, now).spread), @lane) - @inset / 3,
    outward: wave(@phase(now), 2 * @lap_time),
    sideways: wave(@phase(now) + 2 * @lap_time / 4, 2 * @lap_time),
    entered: progress(now, @leaves, @leaves + entry_time),
  }
}

spec fn Eddy.along(self) -> Share { mix(5_200 - @size, 5_200 + @size, @outward) }
spec fn Eddy.across(self) -> Share { mix(5_000 + @size, 5_000 - @size, ease(@sideways)) }

spec fn Eddy.place(self, gate_side: GateSide) -> (Share, Share) {
  (mix(0, @along(), ease_out(@entered)), mix(gate_side, @across(), ease(@entered)))
}

spec fn are_a_tick_apart(a: Eddy, b: Eddy) -> Bool {
  gap(a.size, b.size) <= 1
    and gap(a.outward, b.outward) <= 2
    and gap(a.sideways, b.sideways) <= 2
    and gap(a.entered, b.entered) <= 1
}

proof fn follows_its_eddy(route: Route, now: Tick) {
  require route.has_left(now)

  spec place = route.eddy_at(now).place(route.gate_side)
  claim route.spot_at(now) == pen_at(route.family, now).spot(place.0, place.1)
}

proof fn eddy_turns_gently(route: Route, now: Tick, next: Tick) {
  require next == now + 1
  claim are_a_tick_apart(route.eddy_at(now), route.eddy_at(next))

  spec (spread, next_spread) = (pen_at(route.family, now).spread, pen_at(route.family, next).spread)
  ground.pen_spreads_gently(route.family, now, next)
  share.mix_shifts(
    (700, mix(2_200, 4_200, spread)),
    (700, mix(2_200, 4_200, next_spread)),
    route.lane,
  )

  spec (phase, period) = (route.phase(now), 2 * route.lap_time)
  share.wave_moves(phase, phase + 1, period, 49)
  share.wave_moves(phase + period / 4, phase + 1 + period / 4, period, 49)
}

proof fn place_moves(a: Eddy, b: Eddy, gate_side: GateSide) {
  require are_a_tick_apart(a, b)
  claim gap(a.place(gate_side).0, b.place(gate_side).0) <= 5
  claim gap(a.place(gate_side).1, b.place(gate_side).1) <= 10

  share.ease_moves(a.sideways, b.sideways)
  share.ease_moves(a.entered, b.entered)
  share.mix_moves(
    (5_200 - a.size, 5_200 + a.size, a.outward),
    (5_200 - b.size, 5_200 + b.size, b.outward),
    whole,
  )
  share.mix_moves((0, a.along(), ease_out(a.entered)), (0, b.along(), ease_out(b.entered)), whole)
  share.mix_moves(
    (5_000 + a.size, 5_000 - a.size, ease(a.sideways)),
    (5_000 + b.size, 5_000 - b.size, ease(b.sideways)),
    whole,
  )
  share.mix_moves(
    (gate_side, a.across(), ease(a.entered)),
    (gate_side, b.across(), ease(b.entered)),
    whole,
  )
}

proof fn eddies_gently(route: Route, now: Tick, next: Tick) {
  require next == now + 1 and route.has_left(now)
  claim route.spot_at(now).is_a_step_from(route.spot_at(next))

  spec (a, b, side) = (route.eddy_at(now), route.eddy_at(next), route.gate_side)
  follows_its_eddy(route, now)
  follows_its_eddy(route, next)
  eddy_turns_gently(route, now, next)
  place_moves(a, b, side)
  ground.pen_spreads_gently(route.family, now, next)
  ground.spot_moves(
    pen_at(route.family, now),
    a.place(side),
    pen_at(route.family, next),
    b.place(side),
  )
}

pub spec fn Route.flanks(self, leader: Route) -> Bool {
  self == Route { ..leader, inset: @inset, gate_side: @gate_side }
    and gap(@gate_side, leader.gate_side) <= 1_200
}

pub proof fn whirls_alongside(route: Route, other: Route, now: Tick) {
  require other.flanks(route) and not route.has_left(now)
  claim gap(route.spot_at(now).radius, other.spot_at(now).radius) <= 900
  claim gap(route.spot_at(now).bearing, other.spot_at(now).bearing) <= 1_700

  prove route.radius_in_whirl(now) == other.radius_in_whirl(now)

  share.mix_shifts(
    (route.radius_before_turn(now), corral_radius - 1),
    (other.radius_before_turn(now), corral_radius - 1),
    ease_in(route.turning(now)),
  )
}

proof fn place_shifts(a: Eddy, side: GateSide, b: Eddy, other_side: GateSide) {
  require b == Eddy { ..a, size: b.size } and gap(a.size, b.size) <= 300

  spec (here, there) = (a.place(side), b.place(other_side))
  claim gap(here.0, there.0) <= 300
  claim gap(here.1, there.1) <= max(300, if a.entered == whole { 0 } else { gap(side, other_side) })

  share.mix_shifts((5_200 - a.size, 5_200 + a.size), (5_200 - b.size, 5_200 + b.size), a.outward)
  share.mix_shifts((0, a.along()), (0, b.along()), ease_out(a.entered))
  share.mix_shifts(
    (5_000 + a.size, 5_000 - a.size),
    (5_000 + b.size, 5_000 - b.size),
    ease(a.sideways),
  )
  share.mix_shifts((side, a.across()), (other_side, b.across()), ease(a.entered))
}

pub proof fn eddies_alongside(route: Route, other: Route, now: Tick) {
  require other.flanks(route) and route.has_left(now)

  spec (here, there) = (route.spot_at(now), other.spot_at(now))
  claim gap(here.radius, there.radius) <= 1_000
  claim gap(here.bearing, there.bearing)
    <= if now < route.leaves + entry_time { 8_500 } else { 4_000 }

  spec (a, b, pen) = (route.eddy_at(now), other.eddy_at(now), pen_at(route.family, now))
  follows_its_eddy(route, now)
  follows_its_eddy(other, now)
  place_shifts(a, route.gate_side, b, other.gate_side)
  ground.spot_moves(pen, a.place(route.gate_side), pen, b.place(other.gate_side))
}
