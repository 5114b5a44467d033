import graph
import random
import ./battery { Battery }
import ./depot { Van }
import ./samples { plain_depot, plain_van }

fn rated(row: [Watts], min_watts: Watts = 0) -> List<Rating> {
  row.map(max_watts => Rating { min_watts: min(min_watts, max_watts), max_watts })
}

fn charged(
  depot: Depot,
  ratings: [List<Watts>],
  targets: [Int],
  prices: [Int],
  min_watts: Watts = 0,
) -> Allocation {
  var allocation = Allocation.new(depot)
  for van, row in ratings { allocation.replug(van, rated(row, min_watts)) }
  for van, target in targets { allocation.charge(van, target, prices) }
  allocation
}

fn slowing_van(quarters: Int, start_wh: Int) -> Van {
  van = plain_van(0, quarters, 50)
  Van {
    ..van,
    battery: Battery { ..van.battery, start_wh, slows_at_wh: 47_000, watts_when_full: 400 },
  }
}

test "a van gives up a cheap quarter to one that has no other" {
  depot = plain_depot("...", List.filled(2, plain_van(0, 3, 1)), spare_watts: 4_000)
  allocation = charged(depot, [[4_000, 4_000, 4_000], [0, 4_000, 0]], [4_000, 4_000], [9, 1, 5])
  expect allocation.settings() == [[0, 0], [0, 4_000], [4_000, 0]]
}

test "a van that has to be full also gives up a cheap quarter" {
  var depot = plain_depot("..", [plain_van(0, 2, 50), plain_van(0, 1, 1)], spare_watts: 4_000)
  depot.vans[0].battery.start_wh = 49_000
  allocation = charged(depot, [[4_000, 4_000], [4_000, 0]], [4_000, 4_000], [1, 9])
  expect allocation.settings() == [[0, 4_000], [4_000, 0]]
}

test "the slow end of a charge isn't given the cheap quarters" {
  van = slowing_van(18, 44_000)
  prices = List.filled(6, 30_000) + List.filled(4, 10_000) + List.filled(8, 31_000)
  depot = plain_depot(".".repeat(18), [van])
  load = charged(depot, [List.filled(18, 4_000)], [24_000], prices).loads[0]
  expect load.drawn == 24_000
  expect load.slots[..6].all(slot => slot.watts == 0)
}

test "with batteries that don't slow, it matches the library's minimum-cost flow" (seed: u32) {
  var rng = random.new(seed)
  vans = rng.between(1, 5)
  quarters = rng.between(1, 8)
  spare_watts = rng.below(10_000)
  ratings = List.filled_by(vans, _ => List.filled_by(quarters, _ => Watts(rng.below(3) * 2_000)))
  targets = List.filled_by(vans, _ => rng.below(15_000))
  prices = List.filled_by(quarters, _ => rng.below(5))

  // Each edge has its two ends, its capacity and its cost. The source is 0, and the sink is 1.
  var edges = List<(Int, Int, Int, Int)>()
  for quarter, price in prices { edges.push((2 + quarter, 1, spare_watts, price)) }
  for van, row in ratings {
    node = 2 + quarters + van
    edges.push((0, node, targets[van], 0))
    for quarter, rating in row { edges.push((node, 2 + quarter, rating, 0)) }
  }

  network = graph.Network.from_edges(2 + quarters + vans, edges.map(edge => (edge.0, edge.1)))
    else panic("the nodes exist")
  costs = edges.map(edge => u32(edge.3))
  flow = network.min_cost_flow(0, 1, edges.map(edge => u32(edge.2)), costs, targets.sum())

  depot = plain_depot(
    ".".repeat(quarters),
    List.filled(vans, plain_van(0, quarters, 9)),
    spare_watts: spare_watts,
  )
  totals = charged(depot, ratings, targets, prices).settings().map(row => row.sum())
  expect totals.sum() == flow.total
  expect List.filled_by(quarters, quarter => totals[quarter] * prices[quarter]).sum()
    == flow.cost(costs)
}

test "charging one van costs the others nothing, even as their batteries slow" (seed: u32) {
  var rng = random.new(seed)
  vans = List.filled_by(4, _ => slowing_van(10, rng.between(43_000, 50_000)))
  prices = List.filled_by(10, _ => rng.between(-2, 4) * 1_000)
  var allocation = Allocation.new(plain_depot(".".repeat(10), vans, spare_watts: rng.below(10_000)))
  for van in 0..4 {
    before = allocation.loads[..van].map(load => load.drawn)
    target = rng.below(30_000)
    allocation.replug(van, rated(List.filled_by(10, _ => Watts(rng.below(3) * 2_000))))
    allocation.charge(van, target, prices)
    expect allocation.loads[..van].map(load => load.drawn) == before
    expect allocation.loads[van].drawn <= target
  }
}

test "a van preempts the largest of those in its way, and none if that wouldn't be enough" {
  depot = plain_depot("..", List.filled(4, plain_van(0, 2, 1)), spare_watts: 4_000)
  ratings: List<List<Watts>> = [[4_000, 0], [4_000, 0], [0, 4_000], [4_000, 0]]
  var allocation = charged(depot, ratings, [1_000, 3_000, 4_000, 0], [1, 1])
  expect allocation.preempt(3, 2_000, [0, 2_001, 0, 0], [1, 1]).is_empty()
  expect allocation.loads.map(load => load.drawn) == [1_000, 3_000, 4_000, 0]

  expect allocation.preempt(3, 2_000, [0, 1_000, 0, 0], [1, 1]) == [1]
  expect allocation.loads.map(load => load.drawn) == [1_000, 1_000, 4_000, 2_000]
}

// One van's settings on a charger that runs from 3,000 to 4,000 W.
fn with_minimum(van: Van, target: Int, prices: [Int]) -> List<Watts> {
  depot = plain_depot(".".repeat(prices.size), [van])
  allocation = charged(depot, [List.filled(prices.size, 4_000)], [target], prices, min_watts: 3_000)
  allocation.loads[0].slots.map(slot => slot.watts)
}

test "a quarter is raised to the minimum, and the dearest and latest of the others make up for it" {
  van = plain_van(0, 5, 0)
  expect with_minimum(van, 12_500, [2, 1, 2, 9, 3]) == [3_000, 3_500, 3_000, 0, 3_000]
  expect with_minimum(van, 13_500, [1, 1, 1, 9, 3]) == [4_000, 3_500, 3_000, 0, 3_000]
  expect with_minimum(van, 14_500, [2, 1, 1, 9, 3]) == [3_500, 4_000, 4_000, 0, 3_000]
  expect with_minimum(van, 4_001, [2, 1, 1, 9, 3]) == [0, 3_000, 3_000, 0, 0]
}

test "a minimum never overfills a battery, but the van is filled if its quarters can be evened out" {
  (start_wh, expected) = each((49_500, [0, 0]), (48_750, [4_000, 0]), (48_375, [3_500, 3_000]))
  var van = plain_van(0, 2, 50)
  van.battery.start_wh = start_wh
  expect with_minimum(van, van.route_draw(), [1, 1]) == expected
}

test "the dearest quarter makes up for a minimum, though the battery fills or slows in a cheap one" {
  var van = plain_van(0, 3, 50)
  van.battery.start_wh = 47_375
  expect with_minimum(van, van.route_draw(), [3, 2, 1]) == [3_000, 3_500, 4_000]

  // The last quarter keeps all that the battery takes by then.
  slowing = slowing_van(3, 44_900)
  expect with_minimum(slowing, 10_000, [3, 2, 1]) == [3_000, 3_480, 3_520]
}

// It takes 3,000 W until it holds 47,833 Wh.
test "a battery that slows is charged until it takes just the minimum" {
  van = slowing_van(4, 45_400)
  expect with_minimum(van, van.route_draw(), [1, 1, 1, 1]) == [3_733, 3_000, 3_000, 0]
}

test "a van that makes way keeps its minimum, or moves the whole quarter" {
  depot = plain_depot("..", List.filled(2, plain_van(0, 2, 0)), spare_watts: 6_500)
  ratings: List<List<Watts>> = [[4_000, 4_000], [4_000, 0]]
  expect charged(depot, ratings, [7_000, 3_000], [1, 9], min_watts: 3_000).settings()
    == [[3_500, 3_000], [3_500, 0]]
  expect charged(depot, ratings, [4_000, 3_000], [1, 9], min_watts: 3_000).settings()
    == [[0, 3_000], [4_000, 0]]
}

test "a van that a minimum keeps above its floor gives way only once" {
  depot = plain_depot(".", List.filled(2, plain_van(0, 1, 0)), spare_watts: 4_000)
  var allocation = charged(depot, [[4_000], [4_000]], [4_000, 0], [1], min_watts: 3_000)
  expect allocation.preempt(1, 3_000, [1, 0], [1]).is_empty()
}

test "to let a charger start, its rivals come down to their minimums before any of them stops" {
  (spare_watts, expected) = each((9_500, [3_500, 3_000, 3_000]), (8_500, [3_000, 0, 3_000]))
  depot = plain_depot(".", List.filled(3, plain_van(0, 1, 0)), spare_watts: spare_watts)
  var allocation =
    charged(depot, [[4_000], [4_000], [4_000]], [4_000, 4_000, 0], [1], min_watts: 3_000)
  expect allocation.switch_on(2, 0, rivals: [1, 0], target: 4_000, prices: [1]) == [1, 0]
  expect allocation.settings()[0] == expected
}

test "with minimums, charging one van costs the others nothing, and every setting can run" {
  var rng = random.new(each(0..3_000))
  vans = List.filled_by(4, _ => slowing_van(10, rng.between(41_000, 50_000)))
  prices = List.filled_by(10, _ => rng.between(-2, 4) * 1_000)
  var allocation = Allocation.new(plain_depot(".".repeat(10), vans, spare_watts: rng.below(10_000)))
  for van in 0..4 {
    before = allocation.loads[..van].map(load => load.drawn)
    target = rng.below(30_000)
    ratings = List.filled_by(10, _ => {
      max_watts = rng.below(4) * 1_500
      Rating { min_watts: max_watts * rng.below(5) / 4, max_watts }
    })

    allocation.replug(van, ratings)
    allocation.charge(van, target, prices)
    expect allocation.loads[..van].map(load => load.drawn) == before
    for quarter, slot in allocation.loads[van].slots {
      if slot.watts == 0 or allocation.loads[van].drawn <= target { continue }
      expect allocation.loads[van].drawn - target < slot.watts == ratings[quarter].min_watts
    }

    for load in allocation.loads {
      for quarter, slot in load.slots {
        rating = load.ratings[quarter]
        expect slot.watts == 0 or rating.min_watts <= slot.watts <= rating.max_watts
      }
    }
  }
}
