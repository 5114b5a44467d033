// It takes 4,000 W until it's full, which is after 10,000 watt-quarters.
const curve = Curve { room: 10_000, slow_span: 0, max_watts: 4_000, watts_when_full: 4_000 }
const rating = Rating { min_watts: 3_000, max_watts: 3_500 }

fn answers(drawn: Int, supply: Int) -> (Int, Int, Int) {
  (
    setting(curve, drawn, rating, supply),
    up_to_ceiling(curve, drawn, rating, supply),
    ignoring_minimum(curve, drawn, rating.max_watts, supply),
  )
}

test "the answers agree while the charger, the site and the battery all allow the minimum" {
  expect answers(drawn: 0, supply: 9_000) == (3_500, 3_500, 3_500)
  expect answers(drawn: 0, supply: 3_000) == (3_000, 3_000, 3_000)
  expect answers(drawn: 6_900, supply: 9_000) == (3_100, 3_100, 3_100)
}

test "a supply that's below the minimum counts only in an estimate" {
  expect answers(drawn: 0, supply: 2_999) == (0, 0, 2_999)
}

test "a battery that takes less than the minimum gets no setting, but can reach its ceiling" {
  expect answers(drawn: 8_000, supply: 9_000) == (0, 2_000, 2_000)

  // This one takes less than 3,000 W once it has drawn 7,000.
  slowing = Curve { ..curve, slow_span: 4_000, watts_when_full: 0 }
  expect setting(slowing, 6_000, rating, 9_000) == 0
  expect up_to_ceiling(slowing, 6_000, rating, 9_000) == 1_000
  expect ignoring_minimum(slowing, 6_000, rating.max_watts, 9_000) == 2_000
}
