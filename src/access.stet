// Who acts for whom. Handlers don't test the caller themselves, apart from taking a `Staff` where
// only planners may call.
import error
import server/http
import ./state { InMatch, State }

// The account that's asking.
pub check Viewer { account: Text }

pub fn viewer_for(caller: http.SignedIn<Text>) -> Viewer {
  claim result.account == caller.id

  Viewer { account: caller.id }
}

// The doctors and the hospitals that the viewer acts for in a match.
pub fn Viewer.doctors(self, state: State, match_id: Str) -> List<InMatch> {
  state.doctors.all_with_key(it => it.account, (match_id, @account)).keys()
}

pub fn Viewer.hospitals(self, state: State, match_id: Str) -> List<InMatch> {
  state.hospitals.all_with_key(it => it.account, (match_id, @account)).keys()
}

// Someone else's hospital gets 404, as one that doesn't exist does.
pub fn Viewer.check_hospital(self, state: State, hospital: InMatch) {
  claim succeeds == (state.hospitals.row(hospital)?.account.id == some(@account))

  if state.hospitals.get(hospital)?.account.id != some(@account) { fail error.not_found() }
}
