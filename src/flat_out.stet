// What a van could draw in one quarter, if it took all that it could. `drawn` is what it has drawn
// so far, and `supply` is the power that the site has for it. The three answers differ only on a
// charger that has a minimum, and only `setting` is one that the charger could always be set to.
//
// The spec functions and the tests' slow models work this out for themselves, on purpose, so that a
// slip here can't change them too.
import ./battery { Curve, Watts }
import ./depot { Rating, runnable }

// For settings that will be used. It's 0 if the site or the battery would leave the charger below
// its minimum.
pub fn setting(curve: Curve, drawn: Int, rating: Rating, supply: Int) -> Watts {
  runnable(ignoring_minimum(curve, drawn, rating.max_watts, supply), rating.min_watts)
}

// For an estimate or an upper bound. It's never less than the other two.
pub fn ignoring_minimum(curve: Curve, drawn: Int, max_watts: Watts, supply: Int) -> Watts {
  min(min(max_watts, supply), curve.intake(drawn))
}

// For how far an Allocation could get. That can turn earlier quarters down to make room for a last
// one at the minimum, so a battery that's slowing fills right up to its ceiling, where `setting`
// may stop short. The site still has to supply the minimum.
pub fn up_to_ceiling(curve: Curve, drawn: Int, rating: Rating, supply: Int) -> Watts {
  if rating.max_watts == 0 or supply < rating.min_watts { return 0 }
  watts = ignoring_minimum(curve, drawn, rating.max_watts, supply)
  min(watts, max(curve.ceiling(rating.min_watts) - drawn, 0))
}
