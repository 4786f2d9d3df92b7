// Reading a published result. Planners get all of it, and each doctor and hospital its own
// postings.
import error
import json { Json }
import server/http { Request, SignedIn, Staff }
import server/verbs { Verbs }
import ./access
import ./market { Posting }
import ./outcome { Outcome }
import ./report { Report }
import ./state { database, no_result, State }

pub fn add_routes(edit router: http.Router<Text>) {
  router.read("GET /matches/:match_id/result", show_to_planner)
  router.read("GET /matches/:match_id/doctors/:doctor/posting", show_to_doctor)
  router.read("GET /matches/:match_id/hospitals/:hospital/postings", show_to_hospital)
}

fn read_outcome<R: Owned>(state: State, match_id: Str, look: fn(Outcome) -> R) -> R {
  stage = error.found(state.stage_of(match_id))
  state.outcomes.read(match_id, look) else fail no_result(stage)
}

fn show_to_planner(_: Staff<Text>, request: Request, match_id: Str) -> Report {
  database.read(request, state => for_planner(state, match_id))
}

pub fn for_planner(state: State, match_id: Str) -> Report {
  claim if succeeds {
    state.outcomes.row(match_id) is some(decided) and result == Report(state, match_id, decided)
  }

  read_outcome(state, match_id, decided => Report(state, match_id, decided))
}

pub data DoctorPosting { hospital: Text? }
pub DoctorPosting is Json { writes_null = true }

fn show_to_doctor(
  caller: SignedIn<Text>,
  request: Request,
  match_id: Str,
  doctor: Str,
) -> DoctorPosting {
  database.read(request, state => for_doctor(state, caller, match_id, doctor))
}

pub fn for_doctor(
  state: State,
  caller: SignedIn<Text>,
  match_id: Str,
  doctor: Str,
) -> DoctorPosting {
  claim if succeeds {
    state.outcomes.row(match_id) is some(decided) and match result.hospital {
      some(told) =>
        decided.placed.any(posting => posting.doctor == doctor and posting.hospital == told)
      none => decided.placed.all(posting => posting.doctor != doctor)
    }
  }

  access.viewer_for(caller).check_doctor(state, (match_id, doctor))
  read_outcome(state, match_id, decided => {
    DoctorPosting {
      hospital: decided.placed.first_where(posting => posting.doctor == doctor)?.hospital,
    }
  })
}

// Only a later round has `earlier`.
pub data HospitalPostings is Json { doctors: List<Text>, earlier: List<Text>? }

fn show_to_hospital(
  caller: SignedIn<Text>,
  request: Request,
  match_id: Str,
  hospital: Str,
) -> HospitalPostings {
  database.read(request, state => for_hospital(state, caller, match_id, hospital))
}

pub fn for_hospital(
  state: State,
  caller: SignedIn<Text>,
  match_id: Str,
  hospital: Str,
) -> HospitalPostings {
  claim if succeeds {
    state.outcomes.row(match_id) is some(decided)
      and is_permutation(
        result.doctors,
        decided.placed
          .filter(posting => posting.hospital == hospital)
          .map(posting => posting.doctor),
      )
  }

  access.viewer_for(caller).check_hospital(state, (match_id, hospital))
  read_outcome(state, match_id, decided => {
    HospitalPostings {
      doctors: doctors_at(hospital, decided.placed),
      earlier: state.round_before(match_id)
        .map(_ => doctors_at(hospital, state.placed_earlier(match_id))),
    }
  })
}

fn doctors_at(hospital: Str, placed: [Posting]) -> List<Text> {
  placed.filter(posting => posting.hospital == hospital).map(posting => posting.doctor).sorted()
}
