// Who has a part in a match. Planners see everyone, and others see just those that they act for.
import error
import json { Json }
import server/http { Request, SignedIn, Staff }
import server/verbs { Verbs }
import ./access
import ./state { couple_key, database, Doctor, Hospital, InMatch, State }

pub fn add_routes(edit router: http.Router<Text>) {
  router.read("GET /matches/:match_id/roll", whole_roll)
  router.read("GET /matches/:match_id/me", own_entries)
}

pub data Roll is Json { doctors: List<DoctorLine>, hospitals: List<HospitalLine> }
data HospitalLine { id: Text, name: Text, account: Text, has_ranking: Bool }

// `partner` is there once both have named each other, and only a joint ranking counts then.
data DoctorLine { id: Text, name: Text, account: Text, partner: Text?, has_ranking: Bool }

fn whole_roll(_: Staff<Text>, request: Request, match_id: Str) -> Roll {
  database.read(request, state => of_everyone(state, match_id))
}

pub fn of_everyone(state: State, match_id: Str) -> Roll {
  _ = error.found(state.stage_of(match_id))
  roll_of(
    state,
    state.doctors.all().under(match_id).keys(),
    state.hospitals.all().under(match_id).keys(),
  )
}

fn own_entries(caller: SignedIn<Text>, request: Request, match_id: Str) -> Roll {
  database.read(request, state => of_caller(state, caller, match_id))
}

pub fn of_caller(state: State, caller: SignedIn<Text>, match_id: Str) -> Roll {
  _ = error.found(state.stage_of(match_id))
  viewer = access.viewer_for(caller)
  roll_of(state, viewer.doctors(state, match_id), viewer.hospitals(state, match_id))
}

fn roll_of(state: State, doctors: [InMatch], hospitals: [InMatch]) -> Roll {
  Roll {
    doctors: state.doctors.get_all(doctors).map(((key, row)) => doctor_line(state, key, row)),
    hospitals: state.hospitals.get_all(hospitals)
      .map(((key, row)) => hospital_line(state, key, row)),
  }
}

fn doctor_line(state: State, key: InMatch, doctor: Doctor) -> DoctorLine {
  partner = state.partner_of(key)
  has_ranking = match partner {
    some(other) => state.joint_rankings.has(couple_key(key, other))
    none => state.doctor_rankings.has(key)
  }

  DoctorLine { id: key.1, name: doctor.name, account: doctor.account.name, partner, has_ranking }
}

fn hospital_line(state: State, key: InMatch, hospital: Hospital) -> HospitalLine {
  has_ranking = state.hospital_rankings.has(key)
  HospitalLine { id: key.1, name: hospital.name, account: hospital.account.name, has_ranking }
}
