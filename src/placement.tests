import ./samples { couple, hospital, market_of, single }

fn placed_by(picks: [Size?]) -> Text {
  market = market_of(
    [("city", 2)],
    [
      hospital("royal", "city", 2, "ann bo cy di"),
      hospital("mercy", "city", 2, "ann bo cy"),
      hospital("hill", "rural", 1, "ann bo cy di"),
    ],
    [
      couple("ann", "bo", "royal+mercy hill+hill royal+hill royal+gone"),
      single("cy", "royal hill"),
      single("di", "mercy"),
    ],
  )

  place(market, picks).map(posting => "{posting.doctor}:{posting.hospital}").join(" ")
}

test "a proposal that fills the caps exactly is accepted, and so is an empty one" {
  expect placed_by([0, 1, none]) == "ann:royal bo:mercy cy:hill"
  expect placed_by([2, 0, none]) == "ann:royal bo:hill cy:royal"
  expect placed_by([none, none, none]) == ""
}

test "a proposal over a region's cap or a hospital's is refused" {
  expect placed_by([0, 0, none]) fails :over_cap
  expect placed_by([1, none, none]) fails :over_cap
  expect placed_by([2, 1, none]) fails :over_cap
}

test "a choice has to be on the list, at hospitals that exist and ranked the doctor" {
  expect placed_by([none, 2, none]) fails :not_acceptable
  expect placed_by([3, none, none]) fails :not_acceptable
  expect placed_by([none, none, 0]) fails :not_acceptable
}
