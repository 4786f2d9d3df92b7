// Who has a part in a match. Planners see everyone, and others see just those that they act for.
import error
import json { Json }
import server/http { Request, SignedIn, Staff }
import server/verbs { Verbs }
import ./access
import ./state { database, InMatch, State }

pub fn add_routes(edit router: http.Router<Text>) {
  router.read("GET /matches/:match_id/roll", whole_roll)
  router.read("GET /matches/:match_id/me", own_entries)
}

data Roll is Json { doctors: List<DoctorLine>, hospitals: List<HospitalLine> }
data DoctorLine { id: Text, name: Text, account: Text, has_ranking: Bool }
data HospitalLine { id: Text, name: Text, account: Text, has_ranking: Bool }

fn whole_roll(_: Staff<Text>, request: Request, match_id: Str) -> Roll {
  database.read(request, state => {
    _ = error.found(state.stage_of(match_id))
    roll_of(
      state,
      state.doctors.all().under(match_id).keys(),
      state.hospitals.all().under(match_id).keys(),
    )
  })
}

fn own_entries(caller: SignedIn<Text>, request: Request, match_id: Str) -> Roll {
  database.read(request, state => {
    _ = error.found(state.stage_of(match_id))
    viewer = access.viewer_for(caller)
    roll_of(state, viewer.doctors(state, match_id), viewer.hospitals(state, match_id))
  })
}

fn roll_of(state: State, doctors: [InMatch], hospitals: [InMatch]) -> Roll {
  Roll {
    doctors: state.doctors.get_all(doctors).map(((key, row)) => DoctorLine {
      id: key.1,
      name: row.name,
      account: row.account.name,
      has_ranking: state.doctor_rankings.has(key),
    }),
    hospitals: state.hospitals.get_all(hospitals).map(((key, row)) => HospitalLine {
      id: key.1,
      name: row.name,
      account: row.account.name,
      has_ranking: state.hospital_rankings.has(key),
    }),
  }
}
