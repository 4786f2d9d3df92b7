// Proves that no GET's reply, or refusal, depends on what's in someone else's sealed ranking. The
// caller may be anyone, including a planner. Nothing calls this code.
import error
import json
import server/http { SignedIn }
import server/private_rows { Private }
import ./couples
import ./doctors
import ./hospitals
import ./matches
import ./rankings
import ./results
import ./roll
import ./state { CoupleKey, DoctorList, HospitalList, InMatch, PairList, State }

// Every GET route that reads the stored data. Add a case for each new one.
pub type Route =
  | matches
  | hospitals
  | roll
  | me
  | applicants
  | hospital_ranking
  | doctor_ranking
  | joint_ranking
  | result
  | posting
  | postings

// `id` is the hospital or the doctor in the path, if there is one.
pub data Get { route: Route, match_id: Text, id: Text }

type Answer = replied(Text) | refused(error.Error)

fn body_of(state: State, caller: SignedIn<Text>, get: Get) -> Text {
  Get { route, match_id, id } = get
  match route {
    :matches => json.encode(matches.summaries(state))
    :hospitals => json.encode(hospitals.listing(state, match_id))
    :roll => json.encode(roll.of_everyone(state, match_id))
    :me => json.encode(roll.of_caller(state, caller, match_id))
    :applicants => json.encode(doctors.applicants(state, caller, match_id, id))
    :hospital_ranking => json.encode(rankings.of_hospital(state, caller, match_id, id))
    :doctor_ranking => json.encode(rankings.of_doctor(state, caller, match_id, id))
    :joint_ranking => json.encode(couples.joint_ranking(state, caller, match_id, id))
    :result => json.encode(results.for_planner(state, match_id))
    :posting => json.encode(results.for_doctor(state, caller, match_id, id))
    :postings => json.encode(results.for_hospital(state, caller, match_id, id))
  }
}

fn answer(state: State, caller: SignedIn<Text>, get: Get) -> Answer {
  :replied(body_of(state, caller, get) catch refusal { return :refused(refusal) })
}

pub fn hides_hospital_ranking(
  edit state: State,
  caller: SignedIn<Text>,
  get: Get,
  hospital: InMatch,
  other: DoctorList,
) -> ProofOnly<Bool> fails nothing {
  claim result

  owner = state.hospital_rankings.get(hospital)?.owner else return proof_only(true)
  if owner == caller.id { return proof_only(true) }
  before = answer(state, caller, get)
  state.hospital_rankings.put(hospital, Private(owner, other))
  proof_only(identical(before, answer(state, caller, get)))
}

pub fn hides_doctor_ranking(
  edit state: State,
  caller: SignedIn<Text>,
  get: Get,
  doctor: InMatch,
  other: HospitalList,
) -> ProofOnly<Bool> fails nothing {
  claim result

  owner = state.doctor_rankings.get(doctor)?.owner else return proof_only(true)
  if owner == caller.id { return proof_only(true) }
  before = answer(state, caller, get)
  state.doctor_rankings.put(doctor, Private(owner, other))
  proof_only(identical(before, answer(state, caller, get)))
}

// This also hides which of the two sealed it.
pub fn hides_joint_ranking(
  edit state: State,
  caller: SignedIn<Text>,
  get: Get,
  couple: CoupleKey,
  other: Private<PairList>,
) -> ProofOnly<Bool> fails nothing {
  claim result

  (match_id, first, second) = couple
  is_theirs = state.doctors.get((match_id, first))?.account.id == some(caller.id)
    or state.doctors.get((match_id, second))?.account.id == some(caller.id)
  if is_theirs or not state.joint_rankings.has(couple) { return proof_only(true) }
  before = answer(state, caller, get)
  state.joint_rankings.put(couple, other)
  proof_only(identical(before, answer(state, caller, get)))
}
