import ./day { minute }
import ./herd

test "the story follows the count" {
  (minutes, opening) = each(
    (0, "One gray"),
    (60, "One by one"),
    (120, "All five"),
    (240, "The gray"),
    (330, "Only Juniper’s"),
    (360, "Five families"),
  )
  expect of_herd(Tally.of(herd.animals, minutes * minute)).starts_with(opening)
}

test "the white specks are counted down to the last" {
  times = herd.pairs.map(pair => pair.lap_ends()).sorted()
  expect of_calves(herd.pairs, times[0] - 1).starts_with("The 60 white")
  expect of_calves(herd.pairs, times[0]).starts_with("The 59 white")
  expect of_calves(herd.pairs, times[58]).starts_with("One white")
  expect of_calves(herd.pairs, times[59]).starts_with("The last of the color")
  expect of_calves(herd.pairs, times[59] + 5 * minute).starts_with("Every calf")
}

test "a distance is given to the nearest meter, with halves going up" {
  expect [0, 1_499, 1_500, 2_499, 2_500, 16_500, 30_831].map(mm => of_distance(mm)) == [
    "Side by side", "Side by side", "2 m apart", "2 m apart", "3 m apart", "17 m apart",
    "31 m apart",
  ]
}

test "the page keeps room for whatever is said between the minutes too" (now: Tick) {
  expect all_of_herd.has(of_herd(Tally.of(herd.animals, now)))
  expect herd.pairs.all(pair => all_of_pairs.has(of_pair(pair, now)))
}
