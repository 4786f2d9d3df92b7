import /test/support/city
import ./complaints
import ./placement
import ./samples { city_market, couple, hospital, market_of, single, small_market }

fn complaint_count(market: Market, picks: [Size?]) -> Int {
  complaints.find(market, placement.place(market, picks)).size
}

test "where no result is stable, every order is tried and one complaint is left" {
  with_couple = market_of(
    [],
    [hospital("royal", "city", 1, "ann cy"), hospital("mercy", "city", 1, "cy bo")],
    [couple("ann", "bo", "royal+mercy"), single("cy", "royal mercy")],
  )
  with_cap = market_of(
    [("city", 1)],
    [hospital("royal", "city", 1, "bo ann"), hospital("mercy", "city", 1, "ann bo")],
    [single("ann", "royal mercy"), single("bo", "mercy royal")],
  )
  for market in [with_couple, with_cap] {
    proposal = propose(market, 1)
    expect proposal.orders_tried == 20
    expect complaint_count(market, proposal.picks) == 1
    expect proposal.picks.any(pick => pick is not none)
  }
}

test "an empty market is settled at once" {
  expect propose(market_of([], [], []), 1) == Proposal { picks: [], orders_tried: 1 }
}

test "the search counts complainants, and those who are passed over, as the check does" {
  for seed in 0..3_000 {
    market = small_market(seed)
    var board = Board(market)
    for applicant in 0..market.applicants.size {
      board.run_pass([applicant], :refused)
      found = complaints.find(market, placement.place(market, board.picks()))
      passed_over = found.count(it => it.ground != :move_within_region)
      expect board.complainants() == Complainants { passed_over, in_all: found.size }
    }
  }
}

test "passing fewer over is better, however many would like to move" {
  expect Complainants { passed_over: 0, in_all: 9 } < Complainants { passed_over: 1, in_all: 1 }
  expect Complainants { passed_over: 1, in_all: 1 } < Complainants { passed_over: 1, in_all: 2 }
}

// Tries every way to place the applicants from `next` on.
fn has_stable_result(market: Market, edit picks: List<Size?>, next: Size) -> Bool {
  _ = placement.place(market, picks) catch _ { return false }
  if next == picks.size { return complaint_count(market, picks) == 0 }
  for choice in 0..market.applicants[next].choice_count() {
    picks[next] = choice
    if has_stable_result(market, edit picks, next + 1) { return true }
  }

  picks[next] = none
  has_stable_result(market, edit picks, next + 1)
}

test "in small markets a stable result is found if there is one, though it may take a new order" {
  var found_by_retry = 0
  for seed in 0..3_000 {
    market = small_market(seed)
    proposal = propose(market, seed)
    if complaint_count(market, proposal.picks) > 0 {
      var picks = List<Size?>.filled(market.applicants.size, none)
      expect not has_stable_result(market, edit picks, 0)
    } else if proposal.orders_tried > 1 {
      found_by_retry += 1
    }
  }

  expect found_by_retry > 0
}

test "a search or a pass that runs out of steps still keeps the lists and the caps" {
  for seed in 0..500 {
    market = small_market(seed)
    proposal = propose(market, seed, max_steps: 0)
    expect proposal.orders_tried == 1
    _ = placement.place(market, proposal.picks)

    var board = Board(market), lottery = random.new(seed)
    order = board.draw_lots(edit lottery)
    board.run_pass(order, :refused, max_steps: 0)
    _ = placement.place(market, board.picks())
  }
}

// With no steps to spare, a market of this size stops as early as the largest ones do.
test "large hospitals in capped regions fill their places and pass over fewer than 1 in 100" {
  set_time_limit(120s)
  seed = each(0..24)
  var rng = random.new(seed)
  regions = 1 + rng.below(3)
  shape = city.Shape {
    doctors: 600,
    percent_in_couples: 10 * (1 + rng.below(4)),
    hospitals: regions * (2 + rng.below(4)),
    regions,
    cap_percent: 50 + rng.below(41),
  }

  market = city_market(shape, seed)
  placed = placement.place(market, propose(market, seed, max_steps: 0).picks)
  expect placed.size == market.region_caps.values().sum()
  passed_over = complaints.find(market, placed).count(it => it.ground != :move_within_region)
  expect passed_over * 100 < shape.doctors
}

test "the last place in a region goes by lot, and not by name" {
  market = market_of(
    [("city", 1)],
    [hospital("royal", "city", 1, "ann"), hospital("mercy", "city", 1, "bo")],
    [single("ann", "royal"), single("bo", "mercy")],
  )
  wins = List.filled_by(200, seed => propose(market, seed).picks[0] is not none)
  expect 75 <= wins.count(has_won => has_won) <= 125
}
