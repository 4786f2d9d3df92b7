// Who acts for whom. Handlers don't test the caller themselves, apart from taking a `Staff` where
// only planners may call.
import error
import server/http
import server/private_rows { Private, Reader }
import server/saved_state { Tx }
import ./state { couple_key, InMatch, PairList, State }

// The account that's asking.
pub check Viewer { reader: Reader }

pub fn viewer_for(caller: http.SignedIn<Text>) -> Viewer {
  claim result.reader.owner == caller.id

  Viewer { reader: private_rows.read_as(caller.id) }
}

// Use this inside a change, so that the proofs of the rules know who is acting.
pub fn writer_for(tx: Tx) -> Viewer {
  claim result.reader.owner == tx.user_id

  Viewer { reader: private_rows.read_as(tx.user_id) }
}

pub fn Viewer.id(self) -> Text { @reader.owner }

// The doctors and the hospitals that the viewer acts for in a match.
pub fn Viewer.doctors(self, state: State, match_id: Str) -> List<InMatch> {
  state.doctors.all_with_key(it => it.account, (match_id, @reader.owner)).keys()
}

pub fn Viewer.hospitals(self, state: State, match_id: Str) -> List<InMatch> {
  state.hospitals.all_with_key(it => it.account, (match_id, @reader.owner)).keys()
}

// Someone else's hospital gets 404, as one that doesn't exist does.
pub fn Viewer.check_hospital(self, state: State, hospital: InMatch) {
  claim succeeds == (state.hospitals.row(hospital)?.account.id == some(@reader.owner))

  if state.hospitals.get(hospital)?.account.id != some(@reader.owner) { fail error.not_found() }
}

pub fn Viewer.check_doctor(self, state: State, doctor: InMatch) {
  claim succeeds == (state.doctors.row(doctor)?.account.id == some(@reader.owner))

  if state.doctors.get(doctor)?.account.id != some(@reader.owner) { fail error.not_found() }
}

// Opens a ranking for the account that sealed it.
pub fn Viewer.unseal<T: Copy>(self, sealed: Private<T>) -> T {
  claim succeeds == (sealed.owner == @reader.owner)

  sealed.read(@reader) else fail error.not_found()
}

// Opens a couple's ranking for either of them, whichever sealed it.
pub fn Viewer.unseal_joint(self, state: State, doctor: InMatch, partner: Str) -> PairList {
  claim if succeeds { state.doctors.row(doctor)?.account.id == some(@reader.owner) }
  claim if succeeds {
    state.joint_rankings.row(couple_key(doctor, partner)) is some(theirs)
      and theirs.read(private_rows.read_as(theirs.owner)) is some(pairs)
      and pairs == result
  }

  @check_doctor(state, doctor)
  sealed = error.found(state.joint_rankings.get(couple_key(doctor, partner)))
  sealed.read(private_rows.read_as(sealed.owner)) else panic("a row's owner can read it")
}

// Opens a couple's ranking from an earlier round, to be sealed in the doctor's own. Both partners'
// accounts could then read it, so this returns none unless each of them already can.
pub fn Viewer.unseal_to_keep(
  self,
  state: State,
  doctor: InMatch,
  partner: Str,
  earlier: Str,
) -> PairList? {
  own_then: InMatch = (earlier, doctor.1)
  partners_then: InMatch = (earlier, partner)
  if not state.joint_rankings.has(couple_key(own_then, partner)) { return none }

  partners_account = try state.doctors.get((doctor.0, partner))?.account.id
  if not state.acts_for(partners_account, own_then)
      and not state.acts_for(partners_account, partners_then) {
    return none
  }

  if state.acts_for(@id(), own_then) { return @unseal_joint(state, own_then, partner) }
  if state.acts_for(@id(), partners_then) { return @unseal_joint(state, partners_then, doctor.1) }
  none
}
