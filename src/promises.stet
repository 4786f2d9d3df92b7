// What a result promises, in SPEC.md's terms. These definitions are only for proofs, so they're
// written to be read and not to be fast.
import ./market { Applicant, Market, Posting }

// An applicant gets nothing, or the whole of one entry in its own list.
pub spec fn is_from_own_list(applicant: Applicant, given: [Posting]) -> Bool {
  given.is_empty() or match applicant {
    :single(doctor, hospitals) =>
      given.size == 1 and given[0].doctor == doctor and hospitals.has(given[0].hospital)
    :couple(first, second, pairs) => given.size == 2
      and given[0].doctor == first
      and given[1].doctor == second
      and pairs.has((given[0].hospital, given[1].hospital))
  }
}

// The hospital ranked the doctor, and the posting has that rank and the hospital's region.
pub spec fn is_ranked(market: Market, posting: Posting) -> Bool {
  market.hospitals.get(posting.hospital) is some(hospital)
    and hospital.region == posting.region
    and hospital.ranks.get(posting.doctor) == some(posting.rank)
}

pub spec fn is_within_caps(market: Market, placed: [Posting]) -> Bool {
  (every id, hospital in market.hospitals {
    placed.count(posting => posting.hospital == id) <= hospital.capacity
  })
    and every id, cap in market.region_caps { placed.count(posting => posting.region == id) <= cap }
}
