// Searches for good plugs and settings, by late-acceptance hill climbing. The seed is fixed and the
// effort is counted rather than timed, so the same night always gets the same plan.
import random { Rng }
import ./allocation { Allocation }
import ./depot { Depot, runnable }
import ./moves
import ./opening
import ./queues
import ./restraint
import ./rota { Rota }
import ./schedule { Schedule }
import ./switching

const rounds_per_van = 2_000

// A round is accepted if it's no worse than where the search stood this many rounds ago.
const memory_rounds = 50

// After this many rounds for each van with no change in the score, the search shakes itself loose.
const patience_per_van = 50

// With minimums, this share of the rounds starts and stops chargers, while any van lacks charge.
const switching_share = 0.4

// Ends a large depot's search in reasonable time. A round, or seeking a path, costs one for each
// van and quarter.
pub const full_effort = 20_000_000_000

pub data Draft { rota: Rota, allocation: Allocation }

// No van draws anything yet.
pub fn Draft.new(depot: Depot, take rota: Rota) -> Draft {
  var allocation = Allocation.new(depot)
  for van, ratings in rota.ratings(depot) { allocation.replug(van, ratings) }
  Draft { rota, allocation }
}

// `floors` and `targets` are in watt-quarters for each van. No van may fall below its floor.
data Aim { floors: List<Int>, targets: List<Int>, prices: List<Int> }

// Lower is better, and each field outranks all that follow it.
data Score {
  short_priority_vans: Int = 0,
  short_vans: Int = 0,
  missing_wh: Int = 0,
  below_target: Int = 0,
  cost: i128 = 0,
  changes: Int,
  surplus: Int = 0,  // what the minimums force beyond the targets
}

Score is Ordered

// Every quarter costs the same, so all that can be saved is what a minimum forces a van to buy.
pub fn no_prices(depot: Depot) -> List<Int> { List.filled(depot.quarters.size, 1) }

// Gets as many vans ready for their routes as it can, without seeing any prices. A search seldom
// gets far from its opening in a large depot, so if a van still needs more, it tries another.
pub fn cover_routes(depot: Depot, max_effort: Int) -> Draft {
  aim = route_aim(depot, no_prices(depot))
  first = improve(depot, aim, Draft(depot, opening.first_come_first_served(depot)), max_effort)
  first_score = first.score(depot, aim) else panic("the routes' aim has no floors")
  if first_score.below_target == 0 { return first }

  second =
    improve(depot, aim, Draft(depot, opening.first_out_first_served(depot)), max_effort, seed: 2)
  if second.score(depot, aim) is some(score) and score < first_score { second } else { first }
}

// The same from a given draft. No more priority vans end up short than it has.
pub fn cover_more_routes(depot: Depot, take draft: Draft, max_effort: Int) -> Draft {
  improve(depot, route_aim(depot, no_prices(depot)), draft, max_effort)
}

// Looks for a cheaper way to give every van at least what it has in `draft`. More charge toward a
// route or a reserve outranks any saving.
pub fn cut_cost(depot: Depot, prices: [Int], take draft: Draft, max_effort: Int) -> Draft {
  improve(depot, draft.reserve_aim(depot, prices), draft, max_effort)
}

fn route_aim(depot: Depot, prices: [Int]) -> Aim {
  Aim {
    floors: List.filled(depot.vans.size, 0),
    targets: depot.vans.map(van => van.route_draw()),
    prices,
  }
}

fn Draft.reserve_aim(self, depot: Depot, prices: [Int]) -> Aim {
  Aim {
    floors: List.filled_by(
      depot.vans.size,
      van => depot.worth_keeping(van, @allocation.loads[van].drawn),
    ),
    targets: depot.vans.map(van => van.goal_draw()),
    prices,
  }
}

// Takes back every reserve, and gives the routes all that they can use of it on the same plugs.
pub fn Draft.give_up_reserves(edit self, depot: Depot, prices: [Int]) {
  aim = Aim { ..route_aim(depot, prices), floors: @route_totals(depot) }

  // A charger that's running for a reserve can take on part of its van's route, but once it has
  // stopped there may be no path that starts it again.
  if depot.has_minimums() {
    @allocation.ease_reserves(depot)
    @top_up(depot, aim)
  }

  @allocation.drop_reserves(depot)
  @top_up(depot, aim)
}

// Makes ready each short van that some charger's queue has room for, with no loss to any route.
// Priority vans go first, and then those that need the least.
pub fn Draft.admit_short_vans(edit self, depot: Depot, prices: [Int]) {
  vans = List
    .filled_by(depot.vans.size, van => van)
    .sorted_by(van => (not depot.vans[van].has_priority, depot.vans[van].route_draw()))
  for van in vans {
    if depot.vans[van].needs_more(@allocation.loads[van].drawn) { @admit(depot, prices, van) }
  }

  // A van that has moved may have left power to spare.
  @top_up(depot, Aim { ..route_aim(depot, prices), floors: @route_totals(depot) })
}

fn Draft.admit(edit self, depot: Depot, prices: [Int], van: Int) {
  var aim = Aim { ..route_aim(depot, prices), floors: @route_totals(depot) }
  aim.floors[van] = aim.targets[van]
  for lineup in queues.lineups(depot, @rota, @allocation, van) {
    kept =
      @rota.bookings.filter(booking => booking.van != van and booking.charger != lineup.charger)
    rota = Rota.from_bookings(depot, kept + lineup.bookings) else continue
    var trial = Draft { rota, allocation: @allocation }
    moved = trial.replug(depot, [van])
    trial.charge(depot, moved, aim)
    if trial.score(depot, aim) is none { continue }
    self = trial
    return
  }
}

// Gives the reserves the power that's left, on the same plugs.
pub fn Draft.restore_reserves(edit self, depot: Depot, prices: [Int]) {
  @top_up(depot, @reserve_aim(depot, prices))
}

// Takes on a schedule's plugs and settings.
pub fn Draft.adopt(edit self, depot: Depot, planned: Schedule) {
  if planned.plugs != @rota.plugs(depot) { @rota = Rota.from_plugs(depot, planned.plugs) }
  @allocation = Allocation.new(depot)
  for van, ratings in @rota.ratings(depot) {
    @allocation.replug(van, ratings)
    @allocation.add(van, planned.steps.map(step => step.watts[van]))
  }
}

pub fn Draft.totals(self) -> List<Int> { @allocation.loads.map(load => load.drawn) }

// What each van has drawn toward its route.
fn Draft.route_totals(self, depot: Depot) -> List<Int> {
  List.filled_by(
    depot.vans.size,
    van => min(@allocation.loads[van].drawn, depot.vans[van].route_draw()),
  )
}

// Returns none if a van is below its floor.
fn Draft.score(self, depot: Depot, aim: Aim) -> Score? {
  var score = Score { changes: @rota.change_count() }
  for position, van in depot.vans {
    load = @allocation.loads[position]
    if load.drawn < aim.floors[position] { return none }
    if van.is_short(load.drawn) {
      if van.has_priority { score.short_priority_vans += 1 }
      score.short_vans += 1
      score.missing_wh += van.route_wh - van.battery.charge_after(load.drawn)
    }

    for quarter, slot in load.slots { score.cost += i128(slot.watts) * aim.prices[quarter] }
    surplus = load.drawn - aim.targets[position]
    if surplus <= 0 {
      score.below_target -= surplus
    } else {
      // A surplus earns nothing, or a negative price would buy more than is needed.
      score.surplus += surplus
      score.cost -= i128(surplus) * min(load.lowest_forced_price(aim.prices) else 0, 0)
    }
  }

  score
}

fn improve(depot: Depot, aim: Aim, take start: Draft, max_effort: Int, seed: Int = 1) -> Draft {
  if depot.vans.is_empty() or depot.chargers.is_empty() { return start }
  start.top_up(depot, aim)
  var rng = random.new(seed), effort = 0
  var score =
    start.score(depot, aim) else panic("a search starts from a draft that meets its floors")
  var best = start, best_score = score, current = start
  var past_scores = List.filled(memory_rounds, score), last_progress = 0
  start_score = score
  size = depot.vans.size * depot.quarters.size
  for round in 0..rounds_per_van * depot.vans.size {
    if effort > max_effort { break }
    if round - last_progress > patience_per_van * depot.vans.size {
      past_scores = List.filled(memory_rounds, start_score)
      last_progress = round
    }

    effort += size
    candidate = if depot.has_minimums() and score.below_target > 0 and rng.chance(switching_share) {
      current.switched(depot, aim, edit rng)
    } else {
      current.neighbor(depot, aim, edit rng) else continue
    }

    paths = candidate.allocation.paths_sought - current.allocation.paths_sought
    effort += paths * size
    candidate_score = candidate.score(depot, aim) else continue
    if candidate_score < best_score {
      best = candidate
      best_score = candidate_score
    }

    edit past_score = past_scores[round % memory_rounds]
    if candidate_score <= score or candidate_score <= past_score {
      if candidate_score != score { last_progress = round }
      current = candidate
      score = candidate_score
    }

    past_score = score
  }

  if depot.has_minimums() { best.straighten(depot, aim) }
  best.top_up(depot, aim)
  best
}

// Changes a few bookings, and shares out the power again among the vans that this affects.
fn Draft.neighbor(self, depot: Depot, aim: Aim, edit rng: Rng) -> Draft? {
  var bookings = copy @rota.bookings
  for _ in 0..rng.below(4) {
    moves.make_move(depot, edit bookings, @needy_van(depot, aim, edit rng), edit rng)
  }

  var next = Draft { rota: try Rota.from_bookings(depot, bookings), allocation: @allocation }

  // These two join in so that power can change hands even between vans whose plugs stay put.
  bystanders = [@needy_van(depot, aim, edit rng), rng.below(depot.vans.size)]
  var vans = next.replug(depot, bystanders)
  rng.shuffle(edit vans)
  if depot.has_minimums() and rng.chance(0.5) {
    for position, van in vans {
      held = restraint.power_to_hold(
        next.allocation,
        van,
        aim.targets[van],
        vans[position + 1..],
        edit rng,
      )
      next.allocation.charge_without(held, van, aim.targets[van], aim.prices)
    }
  }

  next.charge(depot, vans, aim)
  next
}

// Takes back the power of these vans, and of any whose plugs have changed, and returns them all.
fn Draft.replug(edit self, depot: Depot, chosen: [Int]) -> List<Int> {
  var vans = List<Int>()
  for van, ratings in @rota.ratings(depot) {
    if ratings == @allocation.loads[van].ratings.value and not chosen.has(van) { continue }
    @allocation.replug(van, ratings)
    vans.push(van)
  }

  vans
}

// Starts or stops a few chargers on the same plugs, and shares out the power again.
fn Draft.switched(self, depot: Depot, aim: Aim, edit rng: Rng) -> Draft {
  var next = copy self, vans: List<Int> = [@needy_van(depot, aim, edit rng)]
  for _ in 0..rng.between(1, 2) {
    van = @needy_van(depot, aim, edit rng)
    donors =
      switching.switch(depot, edit next.allocation, van, aim.targets[van], aim.prices, edit rng)
    for each in donors + [van] { vans.push_unique(each) }
  }

  rng.shuffle(edit vans)
  next.charge(depot, vans, aim)
  next
}

// Restraint can leave a van's settings later or more uneven than they need be. This plans each van
// again without it, wherever that's no worse.
fn Draft.straighten(edit self, depot: Depot, aim: Aim) {
  var score = @score(depot, aim) else panic("the best draft meets its floors")
  for van, ratings in @rota.ratings(depot) {
    var trial = copy self
    trial.allocation.replug(van, ratings)
    trial.charge(depot, [van], aim)
    trial_score = trial.score(depot, aim) else continue
    if trial_score > score { continue }
    self = trial
    score = trial_score
  }
}

// No van gains any reserve until each has had its chance to cover its route.
fn Draft.charge(edit self, depot: Depot, vans: [Int], aim: Aim) {
  for van in vans { @allocation.charge(van, aim.floors[van], aim.prices) }
  for van in vans {
    @allocation.charge(van, depot.vans[van].route_draw(), aim.prices)
  }

  for van in vans {
    if @is_crowded_out(depot, van) { @make_way_for(depot, van, aim) }
  }

  for van in vans { @allocation.charge(van, aim.targets[van], aim.prices) }
}

// It's a priority van that's short, but wouldn't be if no other van drew any power.
fn Draft.is_crowded_out(self, depot: Depot, position: Int) -> Bool {
  van = depot.vans[position]
  load = @allocation.loads[position]
  if not (van.has_priority and van.is_short(load.drawn)) { return false }
  var drawn = 0
  for quarter, rating in load.ratings {
    supply = runnable(min(rating.max_watts, depot.headroom(quarter)), rating.min_watts)
    reached = drawn + min(supply, load.curve.intake(drawn))
    drawn = max(drawn, min(reached, load.curve.ceiling(rating.min_watts)))
  }

  not van.is_short(drawn)
}

// A priority van may need the power of many others at once, which no small move would give it.
fn Draft.make_way_for(edit self, depot: Depot, van: Int, aim: Aim) {
  floors = List.filled_by(depot.vans.size, position => {
    other = depot.vans[position]
    keeps_route = other.has_priority and not other.is_short(@allocation.loads[position].drawn)
    if keeps_route { max(aim.floors[position], other.route_draw()) } else { aim.floors[position] }
  })

  donors = @allocation.preempt(van, depot.vans[van].route_draw(), floors, aim.prices)
  for donor in donors.sorted_by(donor => depot.vans[donor].route_draw()) {
    @allocation.charge(donor, depot.vans[donor].route_draw(), aim.prices)
  }
}

// Gives out all the power that's still of use, first to the vans that lack the least. It repeats
// because a battery that fills sooner frees power later on.
fn Draft.top_up(edit self, depot: Depot, aim: Aim) {
  loop {
    before = @totals()
    vans = List.filled_by(before.size, van => van).sorted_by(van => aim.targets[van] - before[van])
    @charge(depot, vans, aim)
    if @totals() == before { return }
  }
}

// Picks a van at random, and half the time one that's below its target. Short priority vans get
// half of those turns.
fn Draft.needy_van(self, depot: Depot, aim: Aim, edit rng: Rng) -> Size {
  var needy = List<Size>()
  if rng.chance(0.5) {
    for van, load in @allocation.loads {
      if load.drawn < aim.targets[van] { needy.push(van) }
    }

    urgent = needy.filter(
      van => depot.vans[van].has_priority
        and depot.vans[van].needs_more(@allocation.loads[van].drawn)
    )
    if not urgent.is_empty() and rng.chance(0.5) { needy = urgent }
  }

  rng.choice(needy) else rng.below(aim.targets.size)
}
