import ./complaints
import ./placement
import ./samples { couple, hospital, market_of, single, small_market }

fn in_order(market: Market) -> List<Size> { List.filled_by(market.applicants.size, at => at) }

fn after_rounds(market: Market, rounds: Int) -> Text {
  var board = Board(market)
  for _ in 0..rounds { board.run_round(in_order(market)) }
  placement.place(market, board.picks())
    .map(posting => "{posting.doctor}:{posting.hospital}")
    .join(" ")
}

test "when one partner is displaced both are withdrawn, and the next round fills the post they left" {
  market = market_of(
    [],
    [
      hospital("royal", "city", 1, "di ann"),
      hospital("mercy", "city", 1, "bo cy"),
      hospital("hill", "rural", 2, "ann bo"),
    ],
    [couple("ann", "bo", "royal+mercy hill+hill"), single("cy", "mercy"), single("di", "royal")],
  )
  expect after_rounds(market, 1) == "ann:hill bo:hill di:royal"
  expect after_rounds(market, 2) == "ann:hill bo:hill cy:mercy di:royal"
}

test "a region's cap sends the lowest-ranked doctor to a rural post" {
  market = market_of(
    [("city", 2)],
    [hospital("royal", "city", 3, "cy bo ann"), hospital("hill", "rural", 3, "ann bo cy")],
    ["ann", "bo", "cy"].map(doctor => single(doctor, "gone royal hill")),
  )
  expect after_rounds(market, 1) == "ann:hill bo:royal cy:royal"
}

test "a couple that replaces a couple displaces nobody else" {
  market = market_of(
    [],
    [hospital("royal", "city", 3, "ann bo eve cy di")],
    [single("eve", "royal"), couple("cy", "di", "royal+royal"), couple("ann", "bo", "royal+royal")],
  )
  expect after_rounds(market, 1) == "eve:royal ann:royal bo:royal"
}

test "without couples or regional caps, one round is stable" {
  for seed in 0..2_000 {
    market = small_market(seed, has_couples: false, has_caps: false)
    var board = Board(market)
    board.run_round(in_order(market))
    expect complaints.find(market, placement.place(market, board.picks())).is_empty()
  }
}

test "every round keeps the caps, and one that starts with no complaints changes nothing" {
  for seed in 0..3_000 {
    market = small_market(seed)
    var board = Board(market)
    for _ in 0..5 {
      before = board.picks()
      is_stable = complaints.find(market, placement.place(market, before)).is_empty()
      board.run_round(in_order(market))
      if is_stable { expect board.picks() == before }
    }
  }
}
