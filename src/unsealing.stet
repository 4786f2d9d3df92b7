// Opens every ranking of a match that has closed. package.stet keeps this for the closing job.
import server/private_rows { Private }
import ./entries { has_entered_applicants, has_entered_caps, has_entered_hospitals, is_entered }
import ./market { Applicant, has_each_doctor_once, Hospital, Market }
import ./packing
import ./state { couple_key, InMatch, rows_in, State }
import ./tally { Tally }

pub fn market_for(state: State, match_id: Str) -> Market {
  require state.stage_of(match_id) == some(:closed)
  claim entries.is_as_entered(result, state, match_id)

  applicants = applicants_in(state, match_id)
  Market {
    region_caps: caps_in(state, match_id),
    hospitals: hospitals_in(state, match_id, applicants),
    applicants,
  }
}

fn caps_in(state: State, match_id: Str) -> Map<Text, Size> {
  claim has_entered_caps(result, state, match_id)

  filled = Tally.by_region(state.placed_earlier(match_id))
  var caps = Map<Text, Size>()
  rows = rows_in(state.regions, match_id)
  for at, (key, region) in rows {
    invariant every row in rows[..at] { row.1.cap is none or caps.has(row.0.1) }

    if region.cap is some(cap) { caps[key.1] = cap - filled.of(key.1) }
  }

  caps
}

fn hospitals_in(state: State, match_id: Str, applicants: [Applicant]) -> Map<Text, Hospital> {
  claim has_entered_hospitals(result, applicants, state, match_id)

  askers = askers_by_hospital(applicants)
  filled = Tally.by_hospital(state.placed_earlier(match_id))
  var hospitals = Map<Text, Hospital>()
  rows = rows_in(state.hospitals, match_id)
  for (key, hospital) in rows {
    invariant every id, each in hospitals {
      entries.is_entered_hospital(each, applicants, state, (match_id, id))
    }

    hospitals[key.1] = Hospital {
      region: hospital.region,
      capacity: hospital.capacity - filled.of(key.1),
      ranks: ranks_of(state, key, askers, applicants),
    }
  }

  hospitals
}

fn askers_by_hospital(applicants: [Applicant]) -> Map<Text, Set<Text>> {
  claim are_the_askers(result, applicants)

  var askers = Map<Text, Set<Text>>()
  for at, applicant in applicants {
    invariant are_the_askers(askers, applicants[..at])

    requests = requests_of(applicant)
    spec before = askers
    for done, request in requests {
      invariant every doctor: Text, hospital: Text {
        is_asker(askers, doctor, hospital)
          == (is_asker(before, doctor, hospital) or requests[..done].has((doctor, hospital)))
      }

      askers.get_or_insert(request.1, Set()).add(request.0)
    }
  }

  askers
}

spec fn are_the_askers(askers: Map<Text, Set<Text>>, applicants: [Applicant]) -> Bool {
  every hospital: Text, doctor: Text {
    is_asker(askers, doctor, hospital)
      == applicants.any(applicant => applicant.asks_for(doctor, hospital))
  }
}

fn is_asker(askers: Map<Text, Set<Text>>, doctor: Str, hospital: Str) -> Bool {
  askers.get(hospital) is some(doctors) and doctors.has(doctor)
}

// Each doctor and hospital that the applicant's choices name together.
fn requests_of(applicant: Applicant) -> List<(Text, Text)> {
  claim every doctor: Text, hospital: Text {
    result.has((doctor, hospital)) == applicant.asks_for(doctor, hospital)
  }

  match applicant {
    :single(doctor, hospitals) => hospitals.map(hospital => (doctor, hospital))
    :couple(first, second, pairs) =>
      pairs.map(pair => (first, pair.0)) + pairs.map(pair => (second, pair.1))
  }
}

// A hospital that sealed nothing accepts nobody.
fn ranks_of(
  state: State,
  hospital: InMatch,
  askers: Map<Text, Set<Text>>,
  applicants: [Applicant],
) -> Map<Text, Size> {
  proved require are_the_askers(askers, applicants)
  claim entries.has_sealed_ranks(result, applicants, state, hospital)

  var ranks = Map<Text, Size>()
  if state.hospital_rankings.get(hospital) is some(sealed) {
    ranking = unseal(sealed)
    proof packing.has_each_id_once(ranking)
    for rank, packed in ranking {
      doctor = packed.code()
      if is_asker(askers, doctor, hospital.1) { ranks[doctor] = rank }
    }
  }

  ranks
}

fn applicants_in(state: State, match_id: Str) -> List<Applicant> {
  claim has_entered_applicants(result, state, match_id)
  claim has_each_doctor_once(result)

  doctors = state.doctors.all().under(match_id).keys()
  prove every id: Text {
    state.doctors.row((match_id, id)) is none or doctors.has((match_id, id))
  }

  var applicants = List<Applicant>()
  for at, doctor in doctors {
    invariant every applicant in applicants { is_entered(applicant, state, match_id) }
    invariant every applicant in applicants { doctors[..at].has((match_id, applicant.lead())) }
    invariant applicants.all_distinct(applicant => applicant.lead())
    invariant every applicant: Applicant {
      if is_entered(applicant, state, match_id)
          and doctors[..at].has((match_id, applicant.lead())) {
        applicants.has(applicant)
      }
    }

    if applicant_for(state, doctor) is some(applicant) { applicants.push(applicant) }
  }

  // Each applicant came from a different lead, which is why nobody applies twice.
  proof entries.entries_share_no_doctor(applicants, state, match_id)
  applicants
}

// Returns none if there's no ranking to apply with. A couple applies once, under its lower id,
// and its partners' own rankings don't count.
fn applicant_for(state: State, doctor: InMatch) -> Applicant? {
  proved require state.doctors.row(doctor) is not none
  claim if result is some(applicant) {
    applicant.lead() == doctor.1 and is_entered(applicant, state, doctor.0)
  }

  claim every applicant: Applicant {
    if applicant.lead() == doctor.1 and is_entered(applicant, state, doctor.0) {
      result == some(applicant)
    }
  }

  if state.partner_of(doctor) is some(partner) {
    if partner <= doctor.1 { return none }
    return :couple(
      doctor.1,
      partner,
      unseal(try state.joint_rankings.get(couple_key(doctor, partner))),
    )
  }

  :single(doctor.1, unseal(try state.doctor_rankings.get(doctor)))
}

fn unseal<T: Copy>(sealed: Private<T>) -> T {
  sealed.read(private_rows.read_as(sealed.owner)) else panic("a row's owner can read it")
}
