// Sealing the ranking of a hospital or a single doctor, and reading it back.
import error
import json { Json }
import server/http { Request, Response, SignedIn }
import server/private_rows { Private }
import server/verbs { Verbs }
import ./access
import ./packing { PackedCode }
import ./state { database, DoctorList, HospitalList, SentDoctorList, State }

pub fn add_routes(edit router: http.Router<Text>) {
  // There's room to rank every doctor.
  router.with(http.Options { max_body: 1 << 20 }, group => {
    group.write("PUT /matches/:match_id/hospitals/:hospital/ranking", seal_for_hospital)
  })

  router.read("GET /matches/:match_id/hospitals/:hospital/ranking", show_to_hospital)
  router.write("PUT /matches/:match_id/doctors/:doctor/ranking", seal_for_doctor)
  router.read("GET /matches/:match_id/doctors/:doctor/ranking", show_to_doctor)
}

pub data HospitalRanking is Json { doctors: SentDoctorList }

fn seal_for_hospital(
  caller: SignedIn<Text>,
  request: Request,
  match_id: Str,
  hospital: Str,
  ranking: HospitalRanking,
) -> Response {
  database.write(request, caller, (state, tx) => {
    access.writer_for(tx).check_hospital(state, (match_id, hospital))
    state.check_open(match_id)
    for at, doctor in ranking.doctors {
      error.check(state.doctors.has((match_id, doctor)), "doctors[{at}] isn't in this match")
    }

    packed = DoctorList(ranking.doctors.map(doctor => PackedCode(doctor)))
    state.hospital_rankings.put((match_id, hospital), Private(tx.user_id, packed))
    http.empty(204)
  })
}

fn show_to_hospital(
  caller: SignedIn<Text>,
  request: Request,
  match_id: Str,
  hospital: Str,
) -> HospitalRanking {
  database.read(request, state => of_hospital(state, caller, match_id, hospital))
}

pub fn of_hospital(
  state: State,
  caller: SignedIn<Text>,
  match_id: Str,
  hospital: Str,
) -> HospitalRanking {
  sealed = error.found(state.hospital_rankings.get((match_id, hospital)))

  // allow(slow-guard): it checks each unpacked id once, and the reply has to list them all anyway.
  HospitalRanking { doctors: access.viewer_for(caller).unseal(sealed).map(doctor => doctor.code()) }
}

pub data DoctorRanking is Json { hospitals: HospitalList }

fn seal_for_doctor(
  caller: SignedIn<Text>,
  request: Request,
  match_id: Str,
  doctor: Str,
  ranking: DoctorRanking,
) -> Response {
  database.write(request, caller, (state, tx) => {
    access.writer_for(tx).check_doctor(state, (match_id, doctor))
    state.check_open(match_id)
    for at, hospital in ranking.hospitals {
      error.check(state.hospitals.has((match_id, hospital)), "hospitals[{at}] isn't in this match")
    }

    state.doctor_rankings.put((match_id, doctor), Private(tx.user_id, ranking.hospitals))
    http.empty(204)
  })
}

fn show_to_doctor(
  caller: SignedIn<Text>,
  request: Request,
  match_id: Str,
  doctor: Str,
) -> DoctorRanking {
  database.read(request, state => of_doctor(state, caller, match_id, doctor))
}

pub fn of_doctor(
  state: State,
  caller: SignedIn<Text>,
  match_id: Str,
  doctor: Str,
) -> DoctorRanking {
  sealed = error.found(state.doctor_rankings.get((match_id, doctor)))
  DoctorRanking { hospitals: access.viewer_for(caller).unseal(sealed) }
}
