import random
import ./placement
import ./samples { couple, hospital, market_of, single, small_market }

fn complaints_about(market: Market, picks: [Size?]) -> Text {
  lines = find(market, placement.place(market, picks)).map(complaint => {
    wanted = complaint.wanted.map(posting => "{posting.doctor}:{posting.hospital}").join("+")
    "{wanted} {complaint.ground.name}"
  })

  lines.join(", ")
}

test "a doctor complains about the best hospital that would take them, and never about a worse one" {
  market = market_of(
    [],
    [hospital("royal", "city", 1, "ann bo"), hospital("hill", "rural", 1, "ann bo")],
    [single("ann", "royal hill"), single("bo", "royal hill"), single("unranked", "hill")],
  )
  expect complaints_about(market, [0, 1, none]) == ""
  expect complaints_about(market, [none, 0, none]) == "ann:royal outranks"
  expect complaints_about(market, [0, none, none]) == "bo:hill vacancy"
}

test "an empty post in a full region is open only to a doctor who is in that region" {
  market = market_of(
    [("city", 1)],
    [hospital("royal", "city", 1, "ann bo"), hospital("mercy", "city", 1, "ann bo")],
    [single("ann", "royal"), single("bo", "royal mercy")],
  )
  expect complaints_about(market, [0, none]) == ""
  expect complaints_about(market, [none, 1]) == "bo:royal move_within_region"
}

test "a couple needs room in the region for both partners" {
  cap = each(1, 2)
  market = market_of(
    [("city", cap)],
    [hospital("royal", "city", 1, "ann"), hospital("mercy", "city", 1, "bo")],
    [couple("ann", "bo", "royal+mercy")],
  )
  expect complaints_about(market, [none])
    == if cap == 2 { "ann:royal+bo:mercy vacancy" } else { "" }
}

fn complaints_at_one_hospital(ranking: Str, picks: [Size?]) -> Text {
  applicants = [couple("ann", "bo", "royal+royal"), single("cy", "royal"), single("di", "royal")]
  complaints_about(market_of([], [hospital("royal", "city", 2, ranking)], applicants), picks)
}

test "to take both partners, a hospital gives up only doctors whom it ranks below both" {
  expect complaints_at_one_hospital("ann bo cy di", [none, 0, 0]) == "ann:royal+bo:royal outranks"
  expect complaints_at_one_hospital("ann cy bo di", [none, 0, 0]) == ""
  expect complaints_at_one_hospital("ann bo cy", [none, 0, none]) == "ann:royal+bo:royal vacancy"
  expect complaints_at_one_hospital("ann cy bo", [none, 0, none]) == ""
}

test "a hospital doesn't give up a second doctor to make room in its region for a partner" {
  market = market_of(
    [("city", 2)],
    [hospital("royal", "city", 2, "ann cy di"), hospital("mercy", "city", 1, "bo")],
    [couple("ann", "bo", "royal+mercy"), single("cy", "royal"), single("di", "royal")],
  )
  expect complaints_about(market, [none, 0, 0]) == ""
}

// ## A model
// The proofs tie the check to promises.stet. This tests those definitions, by trying every way
// that the hospitals could make room.

fn model_accepts(market: Market, staying: [Posting], wanted: [Posting], next: Size = 0) -> Bool {
  new = wanted.get(next) else {
    all = staying + wanted
    return all.all(one => {
      all.count(other => other.hospital == one.hospital)
          <= (market.hospitals.get(one.hospital)?.capacity else 0)
        and all.count(other => other.region == one.region)
          <= (market.region_caps.get(one.region) else all.size)
    })
  }

  if model_accepts(market, staying, wanted, next + 1) { return true }
  arriving = wanted.filter(other => other.hospital == new.hospital)
  staying.any(let_go => {
    let_go.hospital == new.hospital
      and arriving.all(other => other.rank < let_go.rank)
      and model_accepts(market, staying.filter(other => other != let_go), wanted, next + 1)
  })
}

fn random_picks(market: Market, seed: Int) -> List<Size?> {
  var rng = random.new(seed), picks = List<Size?>.filled(market.applicants.size, none)
  for at, applicant in market.applicants {
    picks[at] = rng.below(applicant.choice_count() + 1)
    _ = placement.place(market, picks) catch _ { picks[at] = none }
  }

  picks
}

test "the check finds the same complaints as the model" {
  for seed in 0..5_000 {
    market = small_market(seed)
    picks = random_picks(market, -seed)
    placed = placement.place(market, picks)

    var expected = List<(Size, Size)>()
    for at, applicant in market.applicants {
      staying = placed.filter(posting => posting.applicant != at)
      for choice in 0..(picks[at] else applicant.choice_count()) {
        if model_accepts(market, staying, market.postings(at, choice) else continue) {
          expected.push((at, choice))
          break
        }
      }
    }

    expect find(market, placed).map(found => (found.applicant, found.choice)) == expected
  }
}
