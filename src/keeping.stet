// Sealing a ranking from the round before again, without those who aren't in this round.
import error
import server/http { Reply, Request, Response, SignedIn }
import server/private_rows { Private }
import server/verbs { Verbs }
import ./access { Viewer }
import ./couples
import ./rankings
import ./state { couple_key, database, InMatch, State }

pub fn add_routes(edit router: http.Router<Text>) {
  router.write("POST /matches/:match_id/hospitals/:hospital/ranking/keep", keep_for_hospital)
  router.write("POST /matches/:match_id/doctors/:doctor/ranking/keep", keep_for_doctor)
  router.write("POST /matches/:match_id/doctors/:doctor/joint-ranking/keep", keep_for_couple)
}

fn keep_for_hospital(
  caller: SignedIn<Text>,
  request: Request,
  match_id: Str,
  hospital: Str,
) -> Response {
  database.write(request, caller, (state, tx) => {
    keep_doctors(edit state, access.writer_for(tx), (match_id, hospital))
    Reply.respond(rankings.of_hospital(state, caller, match_id, hospital))
  })
}

fn keep_doctors(edit state: State, writer: Viewer, hospital: InMatch) {
  writer.check_hospital(state, hospital)
  state.check_open(hospital.0)
  previous = state.round_before(hospital.0) else fail nothing_to_keep()
  earlier = state.hospital_rankings.get((previous, hospital.1)) else fail nothing_to_keep()
  if earlier.owner != writer.id() { fail nothing_to_keep() }

  kept = writer.unseal(earlier).filter(doctor => state.doctors.has((hospital.0, doctor)))
  state.hospital_rankings.put(hospital, Private(writer.id(), kept))
}

fn keep_for_doctor(
  caller: SignedIn<Text>,
  request: Request,
  match_id: Str,
  doctor: Str,
) -> Response {
  database.write(request, caller, (state, tx) => {
    keep_hospitals(edit state, access.writer_for(tx), (match_id, doctor))
    Reply.respond(rankings.of_doctor(state, caller, match_id, doctor))
  })
}

fn keep_hospitals(edit state: State, writer: Viewer, doctor: InMatch) {
  writer.check_doctor(state, doctor)
  state.check_open(doctor.0)
  previous = state.round_before(doctor.0) else fail nothing_to_keep()
  earlier = state.doctor_rankings.get((previous, doctor.1)) else fail nothing_to_keep()
  if earlier.owner != writer.id() { fail nothing_to_keep() }

  kept = writer.unseal(earlier).filter(hospital => state.hospitals.has((doctor.0, hospital)))
  state.doctor_rankings.put(doctor, Private(writer.id(), kept))
}

fn keep_for_couple(
  caller: SignedIn<Text>,
  request: Request,
  match_id: Str,
  doctor: Str,
) -> Response {
  database.write(request, caller, (state, tx) => {
    keep_pairs(edit state, access.writer_for(tx), (match_id, doctor))
    Reply.respond(couples.joint_ranking(state, caller, match_id, doctor))
  })
}

fn keep_pairs(edit state: State, writer: Viewer, doctor: InMatch) {
  match_id = doctor.0
  writer.check_doctor(state, doctor)
  state.check_open(match_id)
  partner = state.partner_of(doctor) else fail couples.not_a_couple()
  previous = state.round_before(match_id) else fail nothing_to_keep()
  earlier = writer.unseal_to_keep(state, doctor, partner, previous) else fail nothing_to_keep()

  kept = earlier.filter(pair => {
    state.hospitals.has((match_id, pair.0)) and state.hospitals.has((match_id, pair.1))
  })

  state.joint_rankings.put(couple_key(doctor, partner), Private(writer.id(), kept))
}

// Someone else's ranking gets this too, so that an entry's new account can't tell if there was one.
fn nothing_to_keep() -> error.Error {
  error.conflict("there's no ranking of yours in a round just before this", code: "nothing_to_keep")
}
