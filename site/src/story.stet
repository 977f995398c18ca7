// The words that tell how the day is going.
import ./animal { Tally }
import ./day { Tick, dusk, minute }
import ./family { Family }
import ./ground { pen_at }
import ./herd
import ./pair { Pair }
import ./reel { Reel }
import ./scene { Scene }
import ./share { whole }
import ./span { Span }

// Each thing that's said of the herd in the course of the day, and of any pair.
pub const all_of_herd: List<Text> = through_the_day(now => [of_herd(Tally.of(herd.animals, now))])

pub const all_of_pairs: List<Text> =
  through_the_day(now => herd.pairs.map(pair => of_pair(pair, now)))

fn through_the_day(said_at: fn(Tick) -> List<Text>) -> List<Text> {
  var sentences = List<Text>()
  for now in 0..=dusk by minute {
    for sentence in said_at(now) {
      if not sentences.has(sentence) { sentences.push(sentence) }
    }
  }

  sentences
}

pub fn of_herd(tally: Tally) -> Text {
  unfinished = Family.all.filter(family => tally.in_pen(family) < family.head_count())
  unopened = Family.all.count(family => tally.in_pen(family) == 0)

  if unfinished.is_empty() {
    return "Five families, and an empty corral. Now stir the other way."
  }

  if unfinished is [last] { return "Only {last.title}’s stragglers are still circling." }
  if unopened == Family.all.size { return "One gray whirl, steaming in the first light." }
  if unopened > 0 { return "One by one, the colors find their gates." }
  if tally.in_corral * 2 > tally.total() {
    return "All five pens are filling, and spread as they fill."
  }

  "The gray is thinning, and snow shows through the middle."
}

pub fn of_family(family: Family, tally: Tally) -> Text {
  home = tally.in_pen(family)
  "{family.title}: {family.head_count() - home} circling, {home} home."
}

// The sentence gives how many of the family stand in the corral, and how many stand in its pen.
pub proof fn tells_where_a_family_stands(family: Family, reel: Reel) {
  spec circling = animal.count_circling(herd.animals, family, reel.now)
  spec pen = pen_at(family, reel.now)
  spec home = herd.animals.count(member => member.spot_at(reel.now).is_in_pen(pen))
  claim of_family(family, Scene.on(reel).tally)
    == "{family.title}: {circling} circling, {home} home."

  // Nobody is left out or counted twice.
  claim circling + home == herd.animals.count(member => member.family() == family)

  herd.has_all_of(family)
  animal.is_circling_or_home(herd.animals, family, reel.now)
}

pub fn of_calves(pairs: [Pair], now: Tick) -> Text {
  claim result.starts_with("Every calf") == every pair in pairs { pair.paint_at(now) == whole }

  match pairs.count(pair => pair.paint_at(now) == 0) {
    0 if pairs.any(pair => pair.paint_at(now) < whole) => "The last of the color is soaking in."
    0 => "Every calf now wears its mother’s color."
    1 => "One white speck is left: a calf still waiting for its color."
    unpainted => "The {unpainted} white specks are calves, unpainted until they’ve run a lap beside their mothers."
  }
}

pub fn of_distance(millimeters: Size) -> Text {
  claim if millimeters < 1_500 { result == "Side by side" }
  claim every meters: Size {
    if millimeters >= 1_500 and 1_000 * meters - 500 <= millimeters < 1_000 * meters + 500 {
      result == "{meters} m apart"
    }
  }

  if millimeters < 1_500 { return "Side by side" }
  "{(millimeters + 500) / 1_000} m apart"
}

pub fn of_pair(pair: Pair, now: Tick) -> Text {
  spec is_near = Span.of(pair, now).millimeters() < 3_000
  claim result.starts_with("So close") == (now < pair.meets and is_near)
  claim result.starts_with("Lost") == (now < pair.meets and not is_near)

  family = pair.mother.family.title
  if now < pair.meets and Span.of(pair, now).millimeters() < 3_000 {
    return "So close, but they haven’t found each other yet."
  }

  if now < pair.meets { return "Lost in the whirl, and calling for its mother." }
  if now < pair.lap_ends() { return "Found her! They’re running their lap side by side." }
  if now < pair.mother.leaves { return "A {family} calf, keeping close until the gate." }
  "Home in the {family} pen, at its mother’s flank."
}

pub fn milestones(pair: Pair) -> List<(Text, Tick)> {
  [
    ("Meets her", pair.meets),
    ("Has its color", pair.fully_painted()),
    ("Goes home", pair.mother.leaves),
  ]
}
