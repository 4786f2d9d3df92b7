// Sealing a ranking from the round before again, without those who aren't in this round.
import error
import server/http { Reply, Request, Response, SignedIn }
import server/private_rows { Private }
import server/verbs { Verbs }
import ./access { Viewer }
import ./couples
import ./rankings
import ./state { couple_key, CoupleKey, database, InMatch, State }

pub fn add_routes(edit router: http.Router<Text>) {
  router.write("POST /matches/:match_id/hospitals/:hospital/ranking/keep", keep_for_hospital)
  router.write("POST /matches/:match_id/doctors/:doctor/ranking/keep", keep_for_doctor)
  router.write("POST /matches/:match_id/doctors/:doctor/joint-ranking/keep", keep_for_couple)
}

fn keep_for_hospital(
  caller: SignedIn<Text>,
  request: Request,
  match_id: Str,
  hospital: Str,
) -> Response {
  database.write(request, caller, (state, tx) => {
    keep_hospital_ranking(edit state, access.writer_for(tx), (match_id, hospital))
    Reply.respond(rankings.of_hospital(state, caller, match_id, hospital))
  })
}

fn keep_hospital_ranking(edit state: State, writer: Viewer, hospital: InMatch) {
  claim succeeds
    == old (state.hospitals.row(hospital)?.account.id == some(writer.id())
      and state.stage_of(hospital.0) == some(:open)
      and state.round_before(hospital.0) is some(round)
      and state.hospital_rankings.row((round, hospital.1))?.owner == some(writer.id()))
  claim if succeeds {
    state.round_before(hospital.0) is some(round)
      and contents((old state).hospital_rankings.row((round, hospital.1))) is some(was)
      and contents(state.hospital_rankings.row(hospital)) is some(now)
      and now == was.filter(id => state.doctors.row((hospital.0, id.code())) is not none)
      and is_thinned_from(now, was)
  }

  claim if fails { identical(state, old state) }
  claim identical(state, State { ..old state, hospital_rankings: state.hospital_rankings })
  claim every other: InMatch {
    other == hospital
      or state.hospital_rankings.row(other) == (old state).hospital_rankings.row(other)
  }

  writer.check_hospital(state, hospital)
  state.check_open(hospital.0)
  previous = state.round_before(hospital.0) else fail nothing_to_keep()
  earlier = state.hospital_rankings.get((previous, hospital.1)) else fail nothing_to_keep()
  if earlier.owner != writer.id() { fail nothing_to_keep() }

  ranked = writer.unseal(earlier)
  prove contents(some(earlier)) is some(was) and identical(was, ranked)
  kept = thinned(ranked, doctor => state.doctors.has((hospital.0, doctor.code())))
  prove kept == ranked.filter(id => state.doctors.row((hospital.0, id.code())) is not none)

  // allow(slow-guard): it looks once for repeats, as sealing the same ranking would.
  state.hospital_rankings.put(hospital, Private(writer.id(), kept))
}

fn keep_for_doctor(
  caller: SignedIn<Text>,
  request: Request,
  match_id: Str,
  doctor: Str,
) -> Response {
  database.write(request, caller, (state, tx) => {
    keep_doctor_ranking(edit state, access.writer_for(tx), (match_id, doctor))
    Reply.respond(rankings.of_doctor(state, caller, match_id, doctor))
  })
}

fn keep_doctor_ranking(edit state: State, writer: Viewer, doctor: InMatch) {
  claim succeeds
    == old (state.doctors.row(doctor)?.account.id == some(writer.id())
      and state.stage_of(doctor.0) == some(:open)
      and state.round_before(doctor.0) is some(round)
      and state.doctor_rankings.row((round, doctor.1))?.owner == some(writer.id()))
  claim if succeeds {
    state.round_before(doctor.0) is some(round)
      and contents((old state).doctor_rankings.row((round, doctor.1))) is some(was)
      and contents(state.doctor_rankings.row(doctor)) is some(now)
      and now == was.filter(id => state.hospitals.row((doctor.0, id)) is not none)
      and is_thinned_from(now, was)
  }

  claim if fails { identical(state, old state) }
  claim identical(state, State { ..old state, doctor_rankings: state.doctor_rankings })
  claim every other: InMatch {
    other == doctor or state.doctor_rankings.row(other) == (old state).doctor_rankings.row(other)
  }

  writer.check_doctor(state, doctor)
  state.check_open(doctor.0)
  previous = state.round_before(doctor.0) else fail nothing_to_keep()
  earlier = state.doctor_rankings.get((previous, doctor.1)) else fail nothing_to_keep()
  if earlier.owner != writer.id() { fail nothing_to_keep() }

  ranked = writer.unseal(earlier)
  prove contents(some(earlier)) is some(was) and identical(was, ranked)
  kept = thinned(ranked, hospital => state.hospitals.has((doctor.0, hospital)))
  prove kept == ranked.filter(id => state.hospitals.row((doctor.0, id)) is not none)

  // allow(slow-guard): it looks once for repeats, among at most 100 hospitals.
  state.doctor_rankings.put(doctor, Private(writer.id(), kept))
}

fn keep_for_couple(
  caller: SignedIn<Text>,
  request: Request,
  match_id: Str,
  doctor: Str,
) -> Response {
  database.write(request, caller, (state, tx) => {
    keep_joint_ranking(edit state, access.writer_for(tx), (match_id, doctor))
    Reply.respond(couples.joint_ranking(state, caller, match_id, doctor))
  })
}

fn keep_joint_ranking(edit state: State, writer: Viewer, doctor: InMatch) {
  claim succeeds
    == old (state.doctors.row(doctor)?.account.id == some(writer.id())
      and state.stage_of(doctor.0) == some(:open)
      and state.partner_of(doctor) is some(other)
      and state.round_before(doctor.0) is some(round)
      and state.joint_rankings.row(couple_key((round, doctor.1), other)) is not none
      and has_no_new_account(state, doctor, other, round))
  claim if succeeds {
    state.partner_of(doctor) is some(other)
      and state.round_before(doctor.0) is some(round)
      and contents((old state).joint_rankings.row(couple_key((round, doctor.1), other)))
        is some(was)
      and contents(state.joint_rankings.row(couple_key(doctor, other))) is some(now)
      and now == was.filter(
        pair => state.hospitals.row((doctor.0, pair.0)) is not none
          and state.hospitals.row((doctor.0, pair.1)) is not none
      )
      and is_thinned_from(now, was)
  }

  claim if fails { identical(state, old state) }
  claim identical(state, State { ..old state, joint_rankings: state.joint_rankings })
  claim every key: CoupleKey {
    (state.partner_of(doctor) is some(other) and key == couple_key(doctor, other))
      or state.joint_rankings.row(key) == (old state).joint_rankings.row(key)
  }

  match_id = doctor.0
  writer.check_doctor(state, doctor)
  state.check_open(match_id)
  partner = state.partner_of(doctor) else fail couples.not_a_couple()
  previous = state.round_before(match_id) else fail nothing_to_keep()
  earlier = writer.unseal_to_keep(state, doctor, partner, previous) else fail nothing_to_keep()

  kept = thinned(earlier, pair => {
    state.hospitals.has((match_id, pair.0)) and state.hospitals.has((match_id, pair.1))
  })

  state.joint_rankings.put(couple_key(doctor, partner), Private(writer.id(), kept))
}

// Someone else's ranking gets this too, so that an entry's new account can't tell if there was one.
fn nothing_to_keep() -> error.Error {
  error.conflict("there's no ranking of yours in a round just before this", code: "nothing_to_keep")
}

fn thinned<T: Copy + Equal>(ranking: [T], stays: fn(T) -> Bool) -> List<T> {
  claim result == ranking.filter(stays)
  claim is_thinned_from(result, ranking)

  proof filter_thins(ranking, stays)
  ranking.filter(stays)
}

// ## For proofs

// Rule 10 of NOTES.md: `kept` is `earlier` with some places struck out, and nothing else changed.
spec fn is_thinned_from<T: Exact>(kept: [T], earlier: [T]) -> Bool {
  last = earlier.last() else return kept.is_empty()
  rest = earlier[..earlier.size - 1]
  is_thinned_from(kept, rest)
    or (kept.size > 0
      and identical(kept[kept.size - 1], last)
      and is_thinned_from(kept[..kept.size - 1], rest))
}

proof fn filter_thins<T: Exact>(ranking: [T], stays: fn(T) -> Bool) {
  claim is_thinned_from(ranking.filter(stays), ranking)

  if ranking.size > 0 { filter_thins(ranking[..ranking.size - 1], stays) }
}

// Each account that acts for the couple now acted for one of them in the earlier round.
spec fn has_no_new_account(state: State, doctor: InMatch, partner: Text, earlier: Text) -> Bool {
  every id in [doctor.1, partner] {
    state.doctors.row((doctor.0, id))?.account.id is some(account)
      and (state.doctors.row((earlier, doctor.1))?.account.id == some(account)
        or state.doctors.row((earlier, partner))?.account.id == some(account))
  }
}

spec fn contents<T: Copy>(row: Private<T>?) -> T? {
  sealed = try row
  sealed.read(private_rows.read_as(sealed.owner))
}
