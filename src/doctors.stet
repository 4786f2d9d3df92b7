// Enrolling the doctors of a match.
import error
import json { Json }
import server/http { Request, Response, SignedIn, Staff }
import server/verbs { Verbs }
import ./access
import ./accounts
import ./state { check_same_as_removed, Code, database, Doctor, InMatch, Name, State }

pub fn add_routes(edit router: http.Router<Text>) {
  router.write("PUT /matches/:match_id/doctors/:doctor", enroll)
  router.write("DELETE /matches/:match_id/doctors/:doctor", remove)
  router.read("GET /matches/:match_id/hospitals/:hospital/applicants", list_applicants)
}

// `account` is the name that the doctor logs in with.
data DoctorEntry is Json { name: Name, account: Name }

fn enroll(
  planner: Staff<Text>,
  request: Request,
  match_id: Str,
  doctor: Code,
  entry: DoctorEntry,
) -> Response {
  database.write(request, planner, (state, tx) => {
    state.check_open(match_id)
    account = accounts.named(tx, entry.account)
    row = Doctor { name: entry.name, account }
    key: InMatch = (match_id, doctor)
    if state.was_placed_earlier(key) {
      fail error.conflict("an earlier round placed that doctor", code: "already_placed")
    }

    match state.doctors.get(key) {
      some(was) => if was.account.id != account.id { clear_for_new_account(edit state, key) }
      none => {
        check_same_as_removed(state.last_removed(state.removed_doctors, key), row.identity())
        clear_choices(edit state, key)
      }
    }

    state.doctors.put(key, row)
    http.empty(204)
  })
}

fn remove(planner: Staff<Text>, request: Request, match_id: Str, doctor: Str) -> Response {
  database.write(request, planner, (state, _) => {
    state.check_open(match_id)
    row = error.found(state.doctors.get((match_id, doctor)))
    state.removed_doctors.put((match_id, doctor), row.identity())
    clear_choices(edit state, (match_id, doctor))
    state.doctors.remove((match_id, doctor))
    http.empty(204)
  })
}

// A new account parts a couple without either's choosing to. So the partner's ranking from when
// they were single goes too, or it could post the two apart.
fn clear_for_new_account(edit state: State, doctor: InMatch) {
  if state.partner_of(doctor) is some(partner) { state.doctor_rankings.remove((doctor.0, partner)) }
  clear_choices(edit state, doctor)
}

// Whoever acts for this doctor next inherits no ranking, and nobody's consent to be their partner.
fn clear_choices(edit state: State, doctor: InMatch) {
  claim every key: InMatch {
    state.partners.row(key) == (old state).partners.row(key)
      or (key.0 == doctor.0 and state.partners.row(key) is none)
  }

  state.doctor_rankings.remove(doctor)
  state.drop_partner(doctor)
  for other in state.partners.all_with_key(it => it.named, doctor).keys() {
    invariant state.partners.row(doctor) is none
    invariant every key: InMatch {
      state.partners.row(key) == (old state).partners.row(key)
        or (key.0 == doctor.0 and state.partners.row(key) is none)
    }

    state.partners.remove(other)
  }

  if state.partners.count_by(it => it.named, doctor) > 0 {
    panic("the index has all who named them")
  }
}

data ListedDoctor { id: Text, name: Text }
pub data Applicants is Json { doctors: List<ListedDoctor> }

// A hospital sees every doctor, since a list of those who ranked it would break their seal.
fn list_applicants(
  caller: SignedIn<Text>,
  request: Request,
  match_id: Str,
  hospital: Str,
) -> Applicants {
  database.read(request, state => applicants(state, caller, match_id, hospital))
}

pub fn applicants(
  state: State,
  caller: SignedIn<Text>,
  match_id: Str,
  hospital: Str,
) -> Applicants {
  access.viewer_for(caller).check_hospital(state, (match_id, hospital))
  rows = state.doctors.all().under(match_id)
  Applicants { doctors: rows.map(row => ListedDoctor { id: row.key().1, name: row.value().name }) }
}
