import ./animal { Tally }
import ./day { Tick, dawn }
import ./ground { full_turn }
import ./point { Point }

test "there are 450 reindeer, and 60 are calves that each have their own name and mother" {
  expect animals.size == 450 and pairs.size == 60
  expect Set.of(pairs.map(pair => pair.calf_name)).size == 60
  for pair in pairs {
    expect animals.count(animal => animal == :grown(pair.mother)) == 1
  }
}

test "the day starts with everyone in the corral, and ends with every family in its pen" {
  expect Tally.of(animals, dawn) == Tally { in_corral: 450, in_pens: [0, 0, 0, 0, 0] }
  expect Tally.of(animals, dusk) == Tally { in_corral: 0, in_pens: [99, 84, 77, 104, 86] }
}

test "at dawn the herd is well stirred, with every family in every eighth of the corral" {
  (family, eighth) = (each(Family.all), each(0..8))
  there = grown.filter(
    route => route.spot_at(dawn).bearing.floor_mod(full_turn) * 8 / full_turn == eighth
  )
  expect 0 < there.count(route => route.family == family) < there.size * 2 / 5
}

test "no calf ever jumps, or moves over 10 cm in a tick" (sometime: Departure) {
  for pair in pairs {
    for now in [sometime, pair.meets, pair.mother.leaves] {
      expect Point.of(pair.calf_spot_at(now - 1)).distance_to(Point.of(pair.calf_spot_at(now)))
        < 1.0
    }
  }
}

fn meters_apart(pair: Pair, now: Tick) -> F64 {
  Point.of(pair.calf_spot_at(now)).distance_to(Point.of(pair.mother.spot_at(now))) / 10.0
}

// This is closer than `stays_by_its_mother` can promise in a pen.
test "each calf starts well away from its mother, and stays near her from their meeting until dusk" {
  for pair in pairs {
    expect meters_apart(pair, dawn) > 5.0
    for now in pair.meets..=dusk by 100 {
      expect meters_apart(pair, now) < if pair.mother.has_left(now) { 2.0 } else { 1.2 }
    }
  }
}
