// Searches for good plugs and settings, by late-acceptance hill climbing. The seed is fixed and the
// effort is counted rather than timed, so the same night always gets the same plan.
import random { Rng }
import ./aim { Aim }
import ./depot { Depot }
import ./draft { Draft }
import ./first_rota { first_come_first_served, first_out_first_served }
import ./moves
import ./restraint
import ./rota { Rota }
import ./sharing
import ./switching

const rounds_per_van = 2_000

// A round is accepted if it's no worse than where the search stood this many rounds ago.
const memory_rounds = 50

// After this many rounds for each van with no change in the score, the search shakes itself loose.
const patience_per_van = 50

// With minimums, this share of the rounds starts and stops chargers, while any van lacks charge.
const switching_share = 0.4

// Ends a large depot's search in reasonable time. A round, or seeking a path, costs one for each
// van and quarter.
pub const full_effort = 20_000_000_000

// A search seldom gets far from its first rota in a large depot, so if a van is still below its
// target, this starts again from another, and keeps the better draft.
pub fn from_scratch(depot: Depot, aim: Aim, max_effort: Int) -> Draft {
  first = improve(depot, aim, Draft(depot, first_come_first_served(depot)), max_effort)
  first_score = aim.score(depot, first) else panic("a search from scratch has no floors")
  if first_score.below_target == 0 { return first }

  second = improve(depot, aim, Draft(depot, first_out_first_served(depot)), max_effort, seed: 2)
  if aim.score(depot, second) is some(score) and score < first_score { second } else { first }
}

// Returns the best draft that it comes across. `start` has to meet the aim's floors.
pub fn improve(depot: Depot, aim: Aim, take start: Draft, max_effort: Int, seed: Int = 1) -> Draft {
  if depot.vans.is_empty() or depot.chargers.is_empty() { return start }
  sharing.top_up(depot, aim, edit start)
  var rng = random.new(seed), effort = 0
  var score =
    aim.score(depot, start) else panic("a search starts from a draft that meets its floors")
  var best = start, best_score = score, current = start
  var past_scores = List.filled(memory_rounds, score), last_progress = 0
  start_score = score
  size = depot.vans.size * depot.quarters.size
  for round in 0..rounds_per_van * depot.vans.size {
    if effort > max_effort { break }
    if round - last_progress > patience_per_van * depot.vans.size {
      past_scores = List.filled(memory_rounds, start_score)
      last_progress = round
    }

    effort += size
    candidate = if depot.has_minimums() and score.below_target > 0 and rng.chance(switching_share) {
      switched(depot, aim, current, edit rng)
    } else {
      neighbor(depot, aim, current, edit rng) else continue
    }

    paths = candidate.allocation.paths_sought - current.allocation.paths_sought
    effort += paths * size
    candidate_score = aim.score(depot, candidate) else continue
    if candidate_score < best_score {
      best = candidate
      best_score = candidate_score
    }

    edit past_score = past_scores[round % memory_rounds]
    if candidate_score <= score or candidate_score <= past_score {
      if candidate_score != score { last_progress = round }
      current = candidate
      score = candidate_score
    }

    past_score = score
  }

  if depot.has_minimums() { straighten(depot, aim, edit best) }
  sharing.top_up(depot, aim, edit best)
  best
}

// Changes a few bookings, and shares out the power again among the vans that this affects.
fn neighbor(depot: Depot, aim: Aim, draft: Draft, edit rng: Rng) -> Draft? {
  var bookings = copy draft.rota.bookings
  for _ in 0..rng.below(4) {
    moves.make_move(depot, edit bookings, needy_van(depot, aim, draft, edit rng), edit rng)
  }

  var next = Draft { rota: try Rota.from_bookings(depot, bookings), allocation: draft.allocation }

  // These two join in so that power can change hands even between vans whose plugs stay put.
  bystanders = [needy_van(depot, aim, draft, edit rng), rng.below(depot.vans.size)]
  var vans = next.reset_moved_vans(depot, bystanders)
  rng.shuffle(edit vans)
  if depot.has_minimums() and rng.chance(0.5) {
    for position, van in vans {
      held = restraint.power_to_hold(
        next.allocation,
        van,
        aim.targets[van],
        vans[position + 1..],
        edit rng,
      )
      next.allocation.charge_holding_back(held, van, aim.targets[van], aim.prices)
    }
  }

  sharing.charge_in_turn(depot, aim, edit next, vans)
  next
}

// Starts or stops a few chargers on the same plugs, and shares out the power again.
fn switched(depot: Depot, aim: Aim, draft: Draft, edit rng: Rng) -> Draft {
  var next = copy draft, vans: List<Int> = [needy_van(depot, aim, draft, edit rng)]
  for _ in 0..rng.between(1, 2) {
    van = needy_van(depot, aim, draft, edit rng)
    donors =
      switching.switch(depot, edit next.allocation, van, aim.targets[van], aim.prices, edit rng)
    for each in donors + [van] { vans.push_unique(each) }
  }

  rng.shuffle(edit vans)
  sharing.charge_in_turn(depot, aim, edit next, vans)
  next
}

// Restraint can leave a van's settings later or more uneven than they need be. This plans each van
// again without it, wherever that's no worse.
fn straighten(depot: Depot, aim: Aim, edit draft: Draft) {
  var score = aim.score(depot, draft) else panic("the best draft meets its floors")
  for van, ratings in draft.rota.ratings(depot) {
    var trial = copy draft
    trial.allocation.replug(van, ratings)
    sharing.charge_in_turn(depot, aim, edit trial, [van])
    trial_score = aim.score(depot, trial) else continue
    if trial_score > score { continue }
    draft = trial
    score = trial_score
  }
}

// Picks a van at random, and half the time one that's below its target. Short priority vans get
// half of those turns.
fn needy_van(depot: Depot, aim: Aim, draft: Draft, edit rng: Rng) -> Size {
  var needy = List<Size>()
  if rng.chance(0.5) {
    for van, load in draft.allocation.loads {
      if load.drawn < aim.targets[van] { needy.push(van) }
    }

    urgent = needy.filter(
      van => depot.vans[van].has_priority
        and depot.vans[van].needs_more(draft.allocation.loads[van].drawn)
    )
    if not urgent.is_empty() and rng.chance(0.5) { needy = urgent }
  }

  rng.choice(needy) else rng.below(aim.targets.size)
}
