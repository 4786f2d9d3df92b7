// Turns a proposal into placements, if it keeps to everyone's lists and to every cap.
import ./market { has_each_doctor_once, Market, Posting }
import ./promises { is_from_own_list, is_ranked, is_within_caps }

// Why a proposal was refused.
pub type Flaw = not_acceptable | over_cap

// Gives each applicant the entry of its list that `picks` names, if any.
pub fn place(market: Market, picks: [Size?]) -> List<Posting> {
  require picks.size == market.applicants.size
  proved require has_each_doctor_once(market.applicants)
  claim if succeeds { result.all_distinct(posting => posting.doctor) }
  claim if succeeds { is_within_caps(market, result) }
  claim if succeeds {
    every posting in result { is_ranked(market, posting) }
  }

  claim if succeeds {
    every posting in result { posting.applicant < market.applicants.size }
  }

  claim if succeeds {
    every at, applicant in market.applicants {
      is_from_own_list(applicant, result.filter(posting => posting.applicant == at))
    }
  }

  var placed = List<Posting>()
  for applicant, pick in picks {
    invariant every posting in placed {
      is_ranked(market, posting) and posting.applicant < applicant
    }

    invariant every posting in placed {
      market.applicants[posting.applicant].includes(posting.doctor)
    }

    invariant placed.all_distinct(posting => posting.doctor)
    invariant every at, each in market.applicants {
      is_from_own_list(each, placed.filter(posting => posting.applicant == at))
    }

    choice = pick else continue
    placed.append(market.postings(applicant, choice) else fail Flaw.not_acceptable)
  }

  if not keeps_caps(market, placed) { fail Flaw.over_cap }
  placed
}

fn keeps_caps(market: Market, placed: [Posting]) -> Bool {
  claim result == is_within_caps(market, placed)

  for id, hospital in market.hospitals {
    if placed.count(posting => posting.hospital == id) > hospital.capacity { return false }
  }

  for id, cap in market.region_caps {
    if placed.count(posting => posting.region == id) > cap { return false }
  }

  true
}
