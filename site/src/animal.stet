// Any member of the herd, and the count of where they all are.
import ./day { Tick }
import ./family { Family }
import ./ground { Spot, pen_at }
import ./pair { Pair }
import ./route { Route }

pub type Animal = grown(Route) | calf(Pair)

pub fn Animal.spot_at(self, now: Tick) -> Spot {
  claim never panics

  match self {
    :grown(route) => route.spot_at(now)
    :calf(pair) => pair.calf_spot_at(now)
  }
}

pub fn Animal.family(self) -> Family {
  match self {
    :grown(route) => route.family
    :calf(pair) => pair.mother.family
  }
}

// The family whose pen it's in, or none while it's in the corral.
fn Animal.penned_with(self, now: Tick) -> Family? {
  claim (result is none) == @spot_at(now).is_in_corral()
  claim every family: Family {
    (result == family) == @spot_at(now).is_in_pen(pen_at(family, now))
  }

  leader = match self {
    :grown(route) => route
    :calf(pair) => pair.mother
  }

  if leader.has_left(now) { leader.family } else { none }
}

pub data Tally { in_corral: Int, in_pens: [Int; 5] }

pub fn Tally.in_pen(self, family: Family) -> Int { @in_pens[Int(family)] }

pub fn Tally.total(self) -> Int {
  @in_corral + @in_pens[0] + @in_pens[1] + @in_pens[2] + @in_pens[3] + @in_pens[4]
}

// Each figure is the number of animals that stand inside that fence.
pub spec fn is_true_count(tally: Tally, animals: [Animal], now: Tick) -> Bool {
  tally.in_corral == animals.count(animal => animal.spot_at(now).is_in_corral())
    and every family: Family {
      tally.in_pen(family)
        == animals.count(animal => animal.spot_at(now).is_in_pen(pen_at(family, now)))
    }
}

pub fn Tally.of(animals: [Animal], now: Tick) -> Tally {
  claim result.total() == animals.size
  claim is_true_count(result, animals, now)

  var tally = Tally { in_corral: 0, in_pens: [0; 5] }
  for counted, animal in animals {
    invariant tally.total() == counted and is_true_count(tally, animals[..counted], now)

    match animal.penned_with(now) {
      some(family) => tally.in_pens[Int(family)] += 1
      none => tally.in_corral += 1
    }
  }

  tally
}

pub spec fn count_circling(animals: [Animal], family: Family, now: Tick) -> Int {
  animals.count(animal => animal.family() == family and animal.spot_at(now).is_in_corral())
}

// Those in a pen are all its family's, and the rest of that family are in the corral.
pub proof fn is_circling_or_home(animals: [Animal], family: Family, now: Tick) {
  claim animals.count(animal => animal.family() == family)
    == count_circling(animals, family, now)
      + animals.count(animal => animal.spot_at(now).is_in_pen(pen_at(family, now)))
}
