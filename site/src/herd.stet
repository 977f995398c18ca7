// The herd that the page shows. It's drawn from a fixed seed, so every visitor sees the same day.
import random
import ./animal { Animal }
import ./day { dusk, minute }
import ./family { Family }
import ./ground { degree }
import ./pair { Pair }
import ./route { Departure, Route, drift_time }
import ./share { mix, whole }

// Animals peel away in short strings, one close behind another.
const string_size = 6
const string_gap = 1_100

const first_meeting = 25 * minute

const calf_names = """
  Thimble Flurry Soot Pebble Ember Tuft Sleet Burr Wisp Kettle Nettle Rime Twig Smudge Lichen
  Mitten Spark Drift Crumb Sedge Whisk Flint Tansy Hush Bobbin Squall Moss Nib Cinder Catkin
  Puddle Glim Sorrel Scamp Thaw Pipit Tinder Frost Dipper Fleck Willow Skip Bramble Wren Ripple
  Toggle Mica Gust Sprig Bunting Ladle Haze Tussock Echo Plover Inkling Birch Dapple Yarrow Dot
  """

// The grown animals that have no calf, and those that have.
pub data Herd { loners: List<Route> = [], pairs: List<Pair> = [] }

const todays_herd = Herd.gather(seed: 11)

pub const pairs: List<Pair> = todays_herd.pairs
pub const grown: List<Route> = todays_herd.loners + pairs.map(pair => pair.mother)

pub const animals: List<Animal> =
  grown.map(route => Animal.grown(route)) + pairs.map(pair => Animal.calf(pair))

// There's only this one herd, so the build works these facts out by going through all of it.
const has_each_mother_once: Bool = pairs.all(pair => {
  grown.count(route => route == pair.mother) == 1
    and pairs.count(other => other.mother == pair.mother) == 1
})

// The picture draws `grown` and `pairs`, and the tally counts `animals`.
const counts_each_animal_once: Bool = animals.size == grown.size + pairs.size
  and grown.all(route => animals.count(animal => animal == :grown(route)) == 1)
  and pairs.all(pair => animals.count(animal => animal == :calf(pair)) == 1)

const has_each_head_count: Bool = Family.all.all(family => {
  animals.count(animal => animal.family() == family) == family.head_count()
})

pub proof fn has_all_of(family: Family) {
  claim animals.count(animal => animal.family() == family) == family.head_count()

  prove has_each_head_count
}

pub proof fn is_whole() {
  claim has_each_mother_once
  claim counts_each_animal_once
  claim animals.size == 450 and pairs.size == 60
}

fn Herd.gather(seed: Int) -> Herd {
  var rng = random.new(seed), herd = Herd {}
  for family in Family.all { herd.add_family(family, edit rng) }

  // The order in which they meet doesn't give their families away.
  herd.pairs.sort_by(pair => pair.meets)
  herd
}

fn Herd.add_family(edit self, family: Family, edit rng: random.Rng) {
  var routes = List<Route>()
  for place in 0..family.grown {
    routes.push(plan_route(family, departure(family, place), edit rng))
  }

  rng.shuffle(edit routes)

  names = calf_names.words().list()
  pairs_wanted = @pairs.size + family.calves
  for route in routes {
    if @pairs.size < pairs_wanted and last_meeting(route) >= first_meeting {
      @pairs.push(plan_pair(names[@pairs.size], route, edit rng))
    } else {
      @loners.push(route)
    }
  }
}

// When the animal that has this place in its family's order goes through the gate.
fn departure(family: Family, place: Int) -> Departure {
  last_string = (family.grown - 1) / string_size
  string_leaves =
    mix(family.opens * minute, family.closes * minute, place / string_size * whole / last_string)
  string_leaves + place % string_size * string_gap
}

fn plan_route(family: Family, leaves: Departure, edit rng: random.Rng) -> Route {
  // The outer lanes are longer, so they hold more animals and take more time.
  lane = max(rng.below(whole), rng.below(whole))
  lap_time = mix(26 * minute, 38 * minute, lane) + rng.below(6 * minute)
  Route {
    family,
    leaves,
    lap_time,
    lane,
    gate_side: rng.between(2_000, 8_000),
    sway: rng.below(dusk),
  }
}

// The latest that a calf can find this mother, and still run its lap before she leaves.
fn last_meeting(mother: Route) -> Int { mother.leaves - drift_time - mother.lap_time }

fn plan_pair(calf_name: Str, mother: Route, edit rng: random.Rng) -> Pair {
  latest = last_meeting(mother)
  meets = rng.between(max(first_meeting, latest - 45 * minute), latest)
  distance = rng.between(90 * degree, 180 * degree)
  Pair { calf_name, mother, meets, head_start: if rng.chance(0.5) { distance } else { -distance } }
}
