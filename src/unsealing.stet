// Opens every ranking of a match that has closed. package.stet keeps this for the closing job.
import server/private_rows { Private }
import ./market { Applicant, Hospital, Market }
import ./state { couple_key, InMatch, State }

pub fn market_for(state: State, match_id: Str) -> Market {
  require state.stage_of(match_id) == some(:closed)

  var region_caps = Map<Text, Size>(), hospitals = Map<Text, Hospital>()
  for ((_, id), region) in state.regions.all().under(match_id).to_list() {
    if region.cap is some(cap) { region_caps[id] = cap }
  }

  for (key, hospital) in state.hospitals.all().under(match_id).to_list() {
    hospitals[key.1] = Hospital {
      region: hospital.region,
      capacity: hospital.capacity,
      ranks: ranks_of(state, key),
    }
  }

  doctors = state.doctors.all().under(match_id).keys()
  Market {
    region_caps,
    hospitals,
    applicants: doctors.filter_map(doctor => applicant_for(state, doctor)),
  }
}

// A hospital that sealed nothing accepts nobody.
fn ranks_of(state: State, hospital: InMatch) -> Map<Text, Size> {
  var ranks = Map<Text, Size>()
  if state.hospital_rankings.get(hospital) is some(sealed) {
    for rank, doctor in unseal(sealed) { ranks[doctor] = rank }
  }

  ranks
}

// Returns none if there's no ranking to apply with. A couple applies once, under its lower code,
// and its partners' own rankings don't count.
fn applicant_for(state: State, doctor: InMatch) -> Applicant? {
  if state.partner_of(doctor) is some(partner) {
    if partner < doctor.1 { return none }
    return :couple(
      doctor.1,
      partner,
      unseal(try state.joint_rankings.get(couple_key(doctor, partner))),
    )
  }

  :single(doctor.1, unseal(try state.doctor_rankings.get(doctor)))
}

fn unseal<T: Copy>(sealed: Private<T>) -> T {
  sealed.read(private_rows.read_as(sealed.owner)) else panic("a row's owner can read it")
}
