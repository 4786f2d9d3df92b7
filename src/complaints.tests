import random
import ./placement
import ./samples { couple, hospital, market_of, single, small_market }

fn complaints_about(market: Market, picks: [Size?]) -> Text {
  lines = find(market, placement.place(market, picks)).map(complaint => {
    wanted = complaint.wanted.map(posting => "{posting.doctor}:{posting.hospital}").join("+")
    "{wanted} {complaint.ground.name}"
  })

  lines.join(", ")
}

test "a doctor complains about the best hospital that would take them, and never about a worse one" {
  market = market_of(
    [],
    [hospital("royal", "city", 1, "ann bo"), hospital("hill", "rural", 1, "ann bo")],
    [single("ann", "royal hill"), single("bo", "royal hill"), single("unranked", "hill")],
  )
  expect complaints_about(market, [0, 1, none]) == ""
  expect complaints_about(market, [none, 0, none]) == "ann:royal outranks"
  expect complaints_about(market, [0, none, none]) == "bo:hill vacancy"
}

test "an empty post in a full region is open only to a doctor who is in that region" {
  market = market_of(
    [("city", 1)],
    [hospital("royal", "city", 1, "ann bo"), hospital("mercy", "city", 1, "ann bo")],
    [single("ann", "royal"), single("bo", "royal mercy")],
  )
  expect complaints_about(market, [0, none]) == ""
  expect complaints_about(market, [none, 1]) == "bo:royal move_within_region"
}

test "a wish to move within a region doesn't hide that a doctor was passed over" {
  market = market_of(
    [("city", 1)],
    [
      hospital("royal", "city", 1, "ann"),
      hospital("mercy", "city", 1, "ann"),
      hospital("hill", "rural", 1, "ann bo"),
    ],
    [single("ann", "royal hill mercy"), single("bo", "hill")],
  )
  expect complaints_about(market, [2, 0]) == "ann:hill outranks"
  expect complaints_about(market, [2, none]) == "ann:hill vacancy, bo:hill vacancy"
}

test "a couple needs room in the region for both partners" {
  cap = each(1, 2)
  market = market_of(
    [("city", cap)],
    [hospital("royal", "city", 1, "ann"), hospital("mercy", "city", 1, "bo")],
    [couple("ann", "bo", "royal+mercy")],
  )
  expect complaints_about(market, [none])
    == if cap == 2 { "ann:royal+bo:mercy vacancy" } else { "" }
}

fn complaints_at_one_hospital(ranking: Str, picks: [Size?]) -> Text {
  applicants = [couple("ann", "bo", "royal+royal"), single("cy", "royal"), single("di", "royal")]
  complaints_about(market_of([], [hospital("royal", "city", 2, ranking)], applicants), picks)
}

test "to take both partners, a hospital gives up only doctors whom it ranks below both" {
  expect complaints_at_one_hospital("ann bo cy di", [none, 0, 0]) == "ann:royal+bo:royal outranks"
  expect complaints_at_one_hospital("ann cy bo di", [none, 0, 0]) == ""
  expect complaints_at_one_hospital("ann bo cy", [none, 0, none]) == "ann:royal+bo:royal vacancy"
  expect complaints_at_one_hospital("ann cy bo", [none, 0, none]) == ""
}

test "a hospital doesn't give up a second doctor to make room in its region for a partner" {
  market = market_of(
    [("city", 2)],
    [hospital("royal", "city", 2, "ann cy di"), hospital("mercy", "city", 1, "bo")],
    [couple("ann", "bo", "royal+mercy"), single("cy", "royal"), single("di", "royal")],
  )
  expect complaints_about(market, [none, 0, 0]) == ""
}

test "whichever partner stays, the one who joins them by replacing a doctor outranks" {
  (city_cap, held) = (each(2, 3), each("royal+hill", "hill+royal"))
  market = market_of(
    [("city", city_cap)],
    [hospital("royal", "city", 2, "ann bo cy"), hospital("hill", "rural", 1, "ann bo")],
    [couple("ann", "bo", "royal+royal {held}"), single("cy", "royal")],
  )
  expect complaints_about(market, [1, 0]) == "ann:royal+bo:royal outranks"
}

test "partners can swap posts only if each outranks the other" {
  (city_cap, royal_ranks, mercy_ranks) =
    (each(2, 3), each("ann bo", "bo ann"), each("ann bo", "bo ann"))
  market = market_of(
    [("city", city_cap)],
    [hospital("royal", "city", 1, royal_ranks), hospital("mercy", "city", 1, mercy_ranks)],
    [couple("ann", "bo", "royal+mercy mercy+royal")],
  )
  expect complaints_about(market, [1])
    == if royal_ranks == "ann bo" and mercy_ranks == "bo ann" {
      "ann:royal+bo:mercy outranks"
    } else {
      ""
    }
}

// Ann is at Royal with Bo at Hill. She would rather go to Vale, with Bo at Royal.
fn complaints_about_handover(capacity: Size, ranking: Str, cy: Size?, cap: Size = 9) -> Text {
  market = market_of(
    [("city", cap)],
    [
      hospital("royal", "city", capacity, ranking),
      hospital("hill", "city", 1, "bo"),
      hospital("vale", "city", 1, "ann"),
    ],
    [couple("ann", "bo", "vale+royal royal+hill"), single("cy", "royal")],
  )
  complaints_about(market, [1, cy])
}

test "to follow a partner who leaves, a doctor needs a post that's empty now, or to outrank someone" {
  expect complaints_about_handover(1, "ann cy bo", none) == ""
  expect complaints_about_handover(2, "ann cy bo", 0) == ""
  expect complaints_about_handover(1, "bo ann cy", none) == "ann:vale+bo:royal vacancy"
  expect complaints_about_handover(2, "ann bo cy", 0) == "ann:vale+bo:royal vacancy"
  expect complaints_about_handover(2, "ann bo", none) == "ann:vale+bo:royal vacancy"
}

test "the places in a region that a couple gives up are free for them both" {
  expect complaints_about_handover(1, "bo ann", none, cap: 2)
    == "ann:vale+bo:royal move_within_region"
  expect complaints_about_handover(2, "ann bo", none, cap: 2)
    == "ann:vale+bo:royal move_within_region"
}

// ## A model
// The proofs tie the check to promises.stet. This tests those definitions, by trying every way
// that the hospitals could make room.

// Whether there's a way in which only those in `may_add` take an empty post.
fn model_accepts(
  market: Market,
  own: [Posting],
  staying: [Posting],
  wanted: [Posting],
  may_add: [Posting],
  next: Size = 0,
) -> Bool {
  new = wanted.get(next) else {
    all = staying + wanted
    return all.all(one => {
      all.count(other => other.hospital == one.hospital)
          <= (market.hospitals.get(one.hospital)?.capacity else 0)
        and all.count(other => other.region == one.region)
          <= (market.region_caps.get(one.region) else all.size)
    })
  }

  var may_come = may_add.has(new)
  if not own.has(new)
      and own.first_where(it => it.hospital == new.hospital and not wanted.has(it))
        is some(leaver) {
    held_now = (own + staying).count(other => other.hospital == new.hospital)
    is_empty_now = held_now < market.hospitals[new.hospital].capacity
    may_come = new.rank < leaver.rank or (may_come and is_empty_now)
  }

  if may_come and model_accepts(market, own, staying, wanted, may_add, next + 1) { return true }
  arriving = wanted.filter(other => other.hospital == new.hospital)
  staying.any(let_go => {
    let_go.hospital == new.hospital
      and arriving.all(other => other.rank < let_go.rank)
      and model_accepts(
        market,
        own,
        staying.filter(other => other != let_go),
        wanted,
        may_add,
        next + 1,
      )
  })
}

// The first ground that's enough, as each lets more of the newcomers take an empty post.
fn model_ground(market: Market, placed: [Posting], applicant: Size, wanted: [Posting]) -> Ground? {
  staying = placed.filter(posting => posting.applicant != applicant)
  own = placed.filter(posting => posting.applicant == applicant)
  unmoved = wanted.filter(new => placed.has(new))
  with_room = wanted.filter(new => {
    cap = market.region_caps.get(new.region) else return true
    placed.count(posting => posting.region == new.region) < cap
  })

  if model_accepts(market, own, staying, wanted, unmoved) { return :outranks }
  if model_accepts(market, own, staying, wanted, unmoved + with_room) { return :vacancy }
  if model_accepts(market, own, staying, wanted, wanted) { :move_within_region } else { none }
}

fn random_picks(market: Market, seed: Int) -> List<Size?> {
  var rng = random.new(seed), picks = List<Size?>.filled(market.applicants.size, none)
  for at, applicant in market.applicants {
    picks[at] = rng.below(applicant.choice_count() + 1)
    _ = placement.place(market, picks) catch _ { picks[at] = none }
  }

  picks
}

test "the check finds the same complaints as the model, on the same grounds" {
  var grounds_seen = Set<Ground>()
  for seed in 0..5_000 {
    market = small_market(seed)
    picks = random_picks(market, -seed)
    placed = placement.place(market, picks)

    var expected = List<Complaint>()
    for at, applicant in market.applicants {
      var justified = List<Complaint>()
      for choice in 0..(picks[at] else applicant.choice_count()) {
        wanted = market.postings(at, choice) else continue
        ground = model_ground(market, placed, at, wanted) else continue
        justified.push(Complaint { applicant: at, choice, wanted, ground })
      }

      strongest =
        justified.min_by(it => (it.ground == :move_within_region, it.choice)) else continue
      grounds_seen.add(strongest.ground)
      expected.push(strongest)
    }

    expect find(market, placed) == expected
  }

  expect grounds_seen.size == Ground.all.size
}
