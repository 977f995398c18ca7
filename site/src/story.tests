import ./day { minute }
import ./herd

test "the story follows the count" {
  (minutes, opening) = each(
    (0, "One gray"),
    (60, "One by one"),
    (120, "All five"),
    (240, "The gray"),
    (330, "Only Juniper’s"),
    (360, "Five families"),
  )
  expect of_herd(Tally.of(herd.animals, minutes * minute)).starts_with(opening)
}

test "the white specks are counted down to the last" {
  times = herd.pairs.map(pair => pair.lap_ends()).sorted()
  expect of_calves(herd.pairs, times[0] - 1).starts_with("The 60 white")
  expect of_calves(herd.pairs, times[0]).starts_with("The 59 white")
  expect of_calves(herd.pairs, times[58]).starts_with("One white")
  expect of_calves(herd.pairs, times[59]).starts_with("The last of the color")
  expect of_calves(herd.pairs, times[59] + 5 * minute).starts_with("Every calf")
}
