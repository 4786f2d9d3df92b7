// What a result promises, in SPEC.md's terms. These definitions are only for proofs, so they're
// written to be read and not to be fast.
import ./complaints { Complaint, Ground }
import ./market { Applicant, Market, Posting }

// An applicant gets nothing, or the whole of one entry in its own list.
pub spec fn is_from_own_list(applicant: Applicant, given: [Posting]) -> Bool {
  given.is_empty() or match applicant {
    :single(doctor, hospitals) =>
      given.size == 1 and given[0].doctor == doctor and hospitals.has(given[0].hospital)
    :couple(first, second, pairs) => given.size == 2
      and given[0].doctor == first
      and given[1].doctor == second
      and pairs.has((given[0].hospital, given[1].hospital))
  }
}

// The hospital ranked the doctor, and the posting has that rank and the hospital's region.
pub spec fn is_ranked(market: Market, posting: Posting) -> Bool {
  market.hospitals.get(posting.hospital) is some(hospital)
    and hospital.region == posting.region
    and hospital.ranks.get(posting.doctor) == some(posting.rank)
}

pub spec fn is_within_caps(market: Market, placed: [Posting]) -> Bool {
  (every id, hospital in market.hospitals {
    placed.count(posting => posting.hospital == id) <= hospital.capacity
  })
    and every id, cap in market.region_caps { placed.count(posting => posting.region == id) <= cap }
}

// The choice is above what the applicant holds, or is anywhere on its list if it holds nothing.
pub spec fn prefers(market: Market, placed: [Posting], applicant: Size, choice: Size) -> Bool {
  own = placed.filter(posting => posting.applicant == applicant)
  every at in 0..=choice {
    not (market.postings(applicant, at) is some(wanted) and wanted == own)
  }
}

// How many of a hospital's doctors it ranks below everyone in `wanted` who would work there.
pub spec fn outranked(held: [Posting], wanted: [Posting], hospital: Str) -> Int {
  held.count(other => {
    other.hospital == hospital
      and wanted.all(new => new.hospital != hospital or new.rank < other.rank)
  })
}

// Each newcomer may replace one outranked doctor. These are the newcomers who can't, and so add to
// the intake of their hospital and its region.
pub spec fn additions(others: [Posting], wanted: [Posting]) -> [Posting] {
  first = wanted.first() else return []
  for_first: [Posting] = if outranked(others, wanted, first.hospital) >= 1 { [] } else { [first] }
  second = wanted.get(1) else return for_first
  needed = if second.hospital == first.hospital { 2 } else { 1 }
  for_first + if outranked(others, wanted, second.hospital) >= needed { [] } else { [second] }
}

// More doctors would move to this hospital than it has outranked doctors to replace. One of those
// may be a partner who would leave it.
pub spec fn needs_empty_post(
  placed: [Posting],
  applicant: Size,
  wanted: [Posting],
  hospital: Str,
) -> Bool {
  own = placed.filter(posting => posting.applicant == applicant)
  wanted.count(new => new.hospital == hospital and not own.has(new))
    > outranked(placed, wanted, hospital)
}

pub spec fn has_empty_post(market: Market, placed: [Posting], hospital: Str) -> Bool {
  market.hospitals.get(hospital) is some(found)
    and placed.count(posting => posting.hospital == hospital) < found.capacity
}

// The applicant could give up what it holds and take this choice, with every cap still kept. An
// empty post that it needs is empty now, and not just once a partner has left it.
pub spec fn would_accept(market: Market, placed: [Posting], applicant: Size, choice: Size) -> Bool {
  others = placed.filter(posting => posting.applicant != applicant)
  market.postings(applicant, choice) is some(wanted)
    and is_within_caps(market, others + additions(others, wanted))
    and wanted.all(new => {
      not needs_empty_post(placed, applicant, wanted, new.hospital)
        or has_empty_post(market, placed, new.hospital)
    })
}

pub spec fn is_justified(market: Market, placed: [Posting], applicant: Size, choice: Size) -> Bool {
  prefers(market, placed, applicant, choice) and would_accept(market, placed, applicant, choice)
}

pub spec fn is_full(market: Market, placed: [Posting], region: Str) -> Bool {
  market.region_caps.get(region) is some(cap)
    and placed.count(posting => posting.region == region) == cap
}

pub spec fn ground_for(
  market: Market,
  placed: [Posting],
  applicant: Size,
  wanted: [Posting],
) -> Ground {
  if wanted.all(new => not needs_empty_post(placed, applicant, wanted, new.hospital)) {
    return :outranks
  }

  is_in_full_region = wanted.any(new => {
    needs_empty_post(placed, applicant, wanted, new.hospital)
      and is_full(market, placed, new.region)
  })

  if is_in_full_region { :move_within_region } else { :vacancy }
}

// The complaint is justified, asks for the postings of its choice, and gives the right ground.
pub spec fn is_true_complaint(market: Market, placed: [Posting], complaint: Complaint) -> Bool {
  is_justified(market, placed, complaint.applicant, complaint.choice)
    and market.postings(complaint.applicant, complaint.choice) == some(complaint.wanted)
    and complaint.ground == ground_for(market, placed, complaint.applicant, complaint.wanted)
}

// The applicant would be accepted there on a ground other than a move within a region.
pub spec fn is_passed_over(
  market: Market,
  placed: [Posting],
  applicant: Size,
  choice: Size,
) -> Bool {
  is_justified(market, placed, applicant, choice)
    and market.postings(applicant, choice) is some(wanted)
    and ground_for(market, placed, applicant, wanted) != :move_within_region
}

// The complaint may stand for this justified choice. Planners may choose to ignore moves within a
// region, so any other ground comes before that one. Otherwise the better choice comes first.
pub spec fn stands_for(
  market: Market,
  placed: [Posting],
  complaint: Complaint,
  choice: Size,
) -> Bool {
  if is_passed_over(market, placed, complaint.applicant, choice) {
    complaint.ground != :move_within_region and complaint.choice <= choice
  } else {
    complaint.ground != :move_within_region or complaint.choice <= choice
  }
}

// Everyone with a justified complaint is listed once, with their strongest one, and nobody else is.
pub spec fn are_the_complaints(market: Market, placed: [Posting], listed: [Complaint]) -> Bool {
  (every complaint in listed { is_true_complaint(market, placed, complaint) })
    and listed.all_distinct(complaint => complaint.applicant)
    and every at, applicant in market.applicants {
      every choice in 0..applicant.choice_count() {
        if is_justified(market, placed, at, choice) {
          listed.any(
            complaint => complaint.applicant == at and stands_for(market, placed, complaint, choice)
          )
        }
      }
    }
}

// The harm that stability is there to prevent, put without the terms above: a single doctor has no
// post, while a hospital on their list has taken someone whom it ranked lower.
pub proof fn being_passed_over_is_justified(
  market: Market,
  placed: [Posting],
  applicant: Size,
  choice: Size,
  wanted: Posting,
  taken: Posting,
) {
  require is_within_caps(market, placed)
  require every posting in placed { posting.applicant != applicant }
  require market.postings(applicant, choice) is some([only]) and only == wanted
  require placed.has(taken), taken.hospital == wanted.hospital, wanted.rank < taken.rank
  claim is_justified(market, placed, applicant, choice)

  prove placed.filter(posting => posting.applicant != applicant) == placed
}

// The same harm for a doctor who may have a post, as it's seen by a planner who ignores moves
// within a region: a hospital that the doctor prefers has taken someone whom it ranked lower.
pub proof fn being_outranked_is_never_hidden(
  market: Market,
  placed: [Posting],
  listed: [Complaint],
  applicant: Size,
  choice: Size,
  wanted: Posting,
  taken: Posting,
) {
  require is_within_caps(market, placed), are_the_complaints(market, placed, listed)
  require market.postings(applicant, choice) is some([only]) and only == wanted
  require prefers(market, placed, applicant, choice)
  require placed.has(taken), taken.applicant != applicant
  require taken.hospital == wanted.hospital, wanted.rank < taken.rank
  claim listed.any(it => it.applicant == applicant and it.ground != :move_within_region)

  spec others = placed.filter(posting => posting.applicant != applicant)
  prove outranked(others, [wanted], wanted.hospital) >= 1
  prove additions(others, [wanted]).is_empty()
  prove is_within_caps(market, others)
  prove is_justified(market, placed, applicant, choice)
  prove ground_for(market, placed, applicant, [wanted]) == :outranks
}

// A wrong ground could hide a complaint too. A move within a region is never the ground of an
// applicant who has no post to move from.
pub proof fn the_unplaced_never_move_within_a_region(
  market: Market,
  placed: [Posting],
  complaint: Complaint,
) {
  require is_true_complaint(market, placed, complaint)
  require every posting in placed { posting.applicant != complaint.applicant }
  claim complaint.ground != :move_within_region

  prove placed.filter(posting => posting.applicant != complaint.applicant) == placed
}

// The harm of too wide a rule, put without the terms above: planners are told that a full hospital
// would accept a doctor whom it ranks below everyone that it holds.
pub proof fn a_full_hospital_takes_nobody_lower(
  market: Market,
  placed: [Posting],
  complaint: Complaint,
  new: Posting,
) {
  require is_true_complaint(market, placed, complaint), complaint.wanted.has(new)
  require market.hospitals.get(new.hospital) is some(hospital)
    and placed.count(posting => posting.hospital == new.hospital) == hospital.capacity
  claim placed.any(held => held.hospital == new.hospital and held.rank >= new.rank)

  prove not needs_empty_post(placed, complaint.applicant, complaint.wanted, new.hospital)
  prove placed.has(new) or outranked(placed, complaint.wanted, new.hospital) >= 1
}
