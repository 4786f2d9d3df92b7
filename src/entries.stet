// What was entered for a match, read straight from the stored rows. These definitions are only for
// proofs. They tie the Market, which promises.stet is about, to what people sealed.
import server/private_rows { Private }
import ./market { Applicant, has_each_doctor_once, Hospital, Market, Posting }
import ./state { InMatch, State }

// The market has all that was entered for this match and can bear on its result, and nothing else.
pub spec fn is_as_entered(market: Market, state: State, match_id: Text) -> Bool {
  has_entered_caps(market.region_caps, state, match_id)
    and has_entered_hospitals(market.hospitals, market.applicants, state, match_id)
    and has_entered_applicants(market.applicants, state, match_id)
    and has_each_doctor_once(market.applicants)
}

// Every posting of the rounds before this one. The market's caps are what these have left.
pub spec fn earlier_postings(state: State, match_id: Text) -> [Posting] {
  postings_of(state, state.matches.row(match_id)?.earlier_rounds else [])
}

pub spec fn postings_of(state: State, rounds: [Text]) -> [Posting] {
  rounds.flat_map(round => state.outcomes.row(round)?.placed else [])
}

pub spec fn has_entered_caps(caps: Map<Text, Size>, state: State, match_id: Text) -> Bool {
  (every id, cap in caps { is_entered_cap(cap, state, (match_id, id)) }) and every id: Text {
    state.regions.row((match_id, id))?.cap is none or caps.has(id)
  }
}

pub spec fn is_entered_cap(cap: Size, state: State, region: InMatch) -> Bool {
  state.regions.row(region)?.cap is some(total)
    and cap == total - earlier_postings(state, region.0).count(it => it.region == region.1)
}

pub spec fn has_entered_hospitals(
  hospitals: Map<Text, Hospital>,
  applicants: [Applicant],
  state: State,
  match_id: Text,
) -> Bool {
  (every id, hospital in hospitals {
    is_entered_hospital(hospital, applicants, state, (match_id, id))
  })
    and every id: Text {
      state.hospitals.row((match_id, id)) is none or hospitals.has(id)
    }
}

pub spec fn is_entered_hospital(
  hospital: Hospital,
  applicants: [Applicant],
  state: State,
  key: InMatch,
) -> Bool {
  state.hospitals.row(key) is some(row)
    and hospital.region == row.region
    and hospital.capacity
      == row.capacity - earlier_postings(state, key.0).count(it => it.hospital == key.1)
    and has_sealed_ranks(hospital.ranks, applicants, state, key)
}

// A doctor who asks for the hospital has their position in its ranking as their rank. Nobody else
// has one, so the market is no larger than the applicants' lists, whatever the hospitals seal.
pub spec fn has_sealed_ranks(
  ranks: Map<Text, Size>,
  applicants: [Applicant],
  state: State,
  hospital: InMatch,
) -> Bool {
  sealed = state.hospital_rankings.row(hospital) else return ranks.is_empty()
  sealed.read(private_rows.read_as(sealed.owner)) is some(doctors)
    and (every rank, packed in doctors {
      doctor = packed.code()
      is_asking = applicants.any(applicant => applicant.asks_for(doctor, hospital.1))
      ranks.get(doctor) == if is_asking { some(rank) } else { none }
    })
    and every doctor, _ in ranks { doctors.any(ranked => ranked.code() == doctor) }
}

pub spec fn has_entered_applicants(applicants: [Applicant], state: State, match_id: Text) -> Bool {
  (every applicant in applicants { is_entered(applicant, state, match_id) })
    and every applicant: Applicant {
      if is_entered(applicant, state, match_id) { applicants.has(applicant) }
    }
}

// A single doctor applies with their own ranking, and a couple with its joint one.
pub spec fn is_entered(applicant: Applicant, state: State, match_id: Text) -> Bool {
  match applicant {
    :single(doctor, hospitals) => state.doctors.row((match_id, doctor)) is not none
      and not (state.partners.row((match_id, doctor)) is some(named)
        and are_a_couple(state, match_id, doctor, named))
      and state.doctor_rankings.row((match_id, doctor)) is some(sealed)
      and sealed.read(private_rows.read_as(sealed.owner)) is some(ranking)
      and ranking == hospitals
    :couple(first, second, pairs) => state.doctors.row((match_id, first)) is not none
      and first < second
      and are_a_couple(state, match_id, first, second)
      and state.joint_rankings.row((match_id, first, second)) is some(sealed)
      and sealed.read(private_rows.read_as(sealed.owner)) is some(ranking)
      and ranking == pairs
  }
}

spec fn are_a_couple(state: State, match_id: Text, one: Text, other: Text) -> Bool {
  state.partners.row((match_id, one)) == some(other)
    and state.partners.row((match_id, other)) == some(one)
}

// A doctor names one partner at most, so two entries that share a doctor have the same lead.
pub proof fn entries_share_no_doctor(applicants: [Applicant], state: State, match_id: Text) {
  require every applicant in applicants { is_entered(applicant, state, match_id) }
  require applicants.all_distinct(applicant => applicant.lead())
  claim has_each_doctor_once(applicants)
}
