// Two doctors become a couple by naming each other. Either may then seal their joint ranking.
import error
import json { Json }
import server/http { Request, Response, SignedIn }
import server/private_rows { Private }
import server/verbs { Verbs }
import ./access
import ./state { Code, couple_key, database, has_no_repeats, State }

pub fn add_routes(edit router: http.Router<Text>) {
  router.write("PUT /matches/:match_id/doctors/:doctor/partner", name_partner)
  router.write("DELETE /matches/:match_id/doctors/:doctor/partner", drop_partner)
  router.write("PUT /matches/:match_id/doctors/:doctor/joint-ranking", seal)
  router.read("GET /matches/:match_id/doctors/:doctor/joint-ranking", show)
}

data Naming is Json { partner: Code }

fn name_partner(
  caller: SignedIn<Text>,
  request: Request,
  match_id: Str,
  doctor: Str,
  naming: Naming,
) -> Response {
  database.write(request, caller, (state, tx) => {
    access.writer_for(tx).check_doctor(state, (match_id, doctor))
    state.check_open(match_id)
    is_other_doctor = naming.partner != doctor and state.doctors.has((match_id, naming.partner))
    error.check(is_other_doctor, "the partner must be another doctor in this match")
    if state.partners.get((match_id, doctor)) != some(naming.partner) {
      state.drop_partner((match_id, doctor))
      state.partners.put((match_id, doctor), naming.partner)
    }

    http.empty(204)
  })
}

fn drop_partner(caller: SignedIn<Text>, request: Request, match_id: Str, doctor: Str) -> Response {
  database.write(request, caller, (state, tx) => {
    access.writer_for(tx).check_doctor(state, (match_id, doctor))
    state.check_open(match_id)
    state.drop_partner((match_id, doctor))
    http.empty(204)
  })
}

// `own` is the hospital of the doctor in the path.
data Pair { own: Text, partner: Text }

type Pairs = List<Pair>
  where it.size <= 200 and has_no_repeats(it), "must have at most 200 pairs, all different"

pub data JointRanking is Json { pairs: Pairs }

fn seal(
  caller: SignedIn<Text>,
  request: Request,
  match_id: Str,
  doctor: Str,
  ranking: JointRanking,
) -> Response {
  database.write(request, caller, (state, tx) => {
    access.writer_for(tx).check_doctor(state, (match_id, doctor))
    state.check_open(match_id)
    partner = state.partner_of((match_id, doctor)) else fail not_a_couple()
    for at, pair in ranking.pairs {
      are_known =
        state.hospitals.has((match_id, pair.own)) and state.hospitals.has((match_id, pair.partner))
      error.check(are_known, "pairs[{at}] has a hospital that isn't in this match")
    }

    pairs = ranking.pairs.map(pair => turned_for(doctor, partner, (pair.own, pair.partner)))
    state.joint_rankings.put(couple_key((match_id, doctor), partner), Private(tx.user_id, pairs))
    http.empty(204)
  })
}

pub fn not_a_couple() -> error.Error {
  error.conflict("both partners have to name each other first", code: "not_a_couple")
}

fn show(caller: SignedIn<Text>, request: Request, match_id: Str, doctor: Str) -> JointRanking {
  database.read(request, state => joint_ranking(state, caller, match_id, doctor))
}

pub fn joint_ranking(
  state: State,
  caller: SignedIn<Text>,
  match_id: Str,
  doctor: Str,
) -> JointRanking {
  partner = error.found(state.partner_of((match_id, doctor)))
  pairs = access.viewer_for(caller).unseal_joint(state, (match_id, doctor), partner)
  turned = pairs.map(pair => turned_for(doctor, partner, pair))
  JointRanking { pairs: turned.map(pair => Pair { own: pair.0, partner: pair.1 }) }
}

// Pairs are stored as the partner with the lower id sees them. This converts in both directions.
fn turned_for(doctor: Str, partner: Str, pair: (Text, Text)) -> (Text, Text) {
  if doctor < partner { pair } else { (pair.1, pair.0) }
}
