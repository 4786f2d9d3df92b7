import ./samples { hospital, market_of, single, small_market }

test "a proposal is called stable only if the check finds no complaint" {
  market = market_of(
    [],
    [hospital("royal", "city", 1, "ann bo")],
    [single("ann", "royal"), single("bo", "royal")],
  )
  expect judge(market, Proposal { picks: [0, none], orders_tried: 1 }).is_stable()
  expect not judge(market, Proposal { picks: [none, 0], orders_tried: 1 }).is_stable()
  expect judge(market, Proposal { picks: [0, 0], orders_tried: 1 }) fails :over_cap
}

test "every market gets an outcome, and the same one for the same seed" (seed: Int) {
  expect decide(small_market(seed), seed) == decide(small_market(seed), seed)
}
