fn mean_of(
  first: [Level?],
  first_cutoff: Size,
  second: [Level?],
  second_cutoff: Size,
) -> List<Level?> {
  mean_curve([
    Curve { levels: first, cutoff: first_cutoff },
    Curve { levels: second, cutoff: second_cutoff },
  ])
}

test "curves are lined up on their cutoffs, and cut to the moments that both reach" {
  expect mean_of([1, 2, 900, 900, 800], 3, [840, 840, 800, 3, 4], 1) == [880, 880, 800]
}

test "a level that either curve lost is lost from the mean" {
  expect mean_of([none, 900, none, 700, 600], 1, [900, 800, none, 600, none], 0)
    == [900, none, none, 600]
}

test "curves that share no moment have an empty mean" {
  expect mean_of([900, 800], 2, [800, 700], 1) == [800]
  expect mean_of([900, 800], each(3, 4, 1000), [800, 700], 1).is_empty()
}

test "a lone curve is its own mean" (levels: List<Level?>, cutoff: u16) {
  expect mean_curve([Curve { levels, cutoff }]) == levels
}
