import ./complaints
import ./placement
import ./samples { couple, hospital, market_of, single, small_market }

fn in_order(market: Market) -> List<Size> { List.filled_by(market.applicants.size, at => at) }

fn after_a_pass(market: Market) -> Text {
  var board = Board(market)
  board.run_pass(in_order(market), :refused)
  placement.place(market, board.picks())
    .map(posting => "{posting.doctor}:{posting.hospital}")
    .join(" ")
}

test "when one partner is displaced both are withdrawn, and the post they left is filled" {
  market = market_of(
    [],
    [
      hospital("royal", "city", 1, "di ann"),
      hospital("mercy", "city", 1, "bo cy"),
      hospital("hill", "rural", 2, "ann bo"),
    ],
    [couple("ann", "bo", "royal+mercy hill+hill"), single("cy", "mercy"), single("di", "royal")],
  )
  expect after_a_pass(market) == "ann:hill bo:hill cy:mercy di:royal"
}

test "a region's cap sends the lowest-ranked doctor to a rural post" {
  market = market_of(
    [("city", 2)],
    [hospital("royal", "city", 3, "cy bo ann"), hospital("hill", "rural", 3, "ann bo cy")],
    ["ann", "bo", "cy"].map(doctor => single(doctor, "gone royal hill")),
  )
  expect after_a_pass(market) == "ann:hill bo:royal cy:royal"
}

test "a couple that replaces a couple displaces nobody else" {
  market = market_of(
    [],
    [hospital("royal", "city", 3, "ann bo eve cy di")],
    [single("eve", "royal"), couple("cy", "di", "royal+royal"), couple("ann", "bo", "royal+royal")],
  )
  expect after_a_pass(market) == "eve:royal ann:royal bo:royal"
}

test "of two stable results, a pass gives the one that the doctors prefer" {
  market = market_of(
    [],
    [hospital("royal", "city", 1, "bo ann"), hospital("hill", "rural", 1, "ann bo")],
    [single("ann", "royal hill"), single("bo", "hill royal")],
  )
  expect after_a_pass(market) == "ann:royal bo:hill"
}

test "a place that a couple leaves in a full region goes to another of its hospitals" {
  market = market_of(
    [("city", 1)],
    [
      hospital("royal", "city", 1, "ann"),
      hospital("mercy", "city", 1, "cy"),
      hospital("hill", "rural", 1, "di bo"),
    ],
    [couple("ann", "bo", "royal+hill"), single("cy", "mercy"), single("di", "hill")],
  )
  expect after_a_pass(market) == "cy:mercy di:hill"
}

test "without couples or regional caps, one pass is stable" {
  for seed in 0..2_000 {
    market = small_market(seed, has_couples: false, has_caps: false)
    var board = Board(market)
    board.run_pass(in_order(market), :refused)
    expect complaints.find(market, placement.place(market, board.picks())).is_empty()
  }
}

test "every pass keeps the caps, and one that starts with no complaints changes nothing" {
  for seed in 0..3_000 {
    market = small_market(seed)
    var board = Board(market)
    for _ in 0..5 {
      before = board.picks()
      is_stable = complaints.find(market, placement.place(market, before)).is_empty()
      board.run_pass(in_order(market), :allowed)
      if is_stable { expect board.picks() == before }
    }
  }
}

// A board on which one pass of offers has run, and has left its emptied posts unfilled.
fn unsettled_board(market: Market) -> Board {
  var board = Board(market)
  board.run_pass(in_order(market), :allowed, max_steps: 0)
  board
}

test "once cutoffs have displaced all whom they will, nobody outranks anyone" {
  var mended = 0
  for seed in 0..5_000 {
    market = small_market(seed)
    var board = unsettled_board(market), cutoffs = Cutoffs(board)
    before = board.picks()
    cutoffs.displace(edit board, in_order(market))
    if board.picks() != before { mended += 1 }
    found = complaints.find(market, placement.place(market, board.picks()))
    expect found.all(complaint => complaint.ground != :outranks)
  }

  expect mended > 0
}

test "every pass of cutoffs keeps the lists and the caps, and leaves the capacities as they were" {
  for seed in 0..3_000 {
    market = small_market(seed)
    var board = unsettled_board(market), cutoffs = Cutoffs(board)
    capacities = board.hospitals.map(it => it.capacity)
    for transfers in Transfers.all {
      cutoffs.run_pass(edit board, in_order(market), transfers)
      _ = placement.place(market, board.picks())
      expect board.hospitals.map(it => it.capacity) == capacities
    }
  }
}
