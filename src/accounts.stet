// Signing up and logging in. Anyone may have an account, but it has no part in a match until a
// planner gives it one.
import error
import server/account
import server/http { Anyone, NoLimit, Request, Response, SignedIn }
import server/members
import server/saved_state { Tx }
import server/verbs { Verbs }
import ./state { Account, database }

pub fn add_routes(edit router: http.Router<Text>) {
  router.write("POST /logout", log_out)

  // These hash a password, so they get a longer time limit.
  router.with(members.slow, group => {
    group.write("POST /join", join)
    group.write("POST /login", log_in)
  })
}

// server/members limits the rate of these two itself.
fn join(_: Anyone<NoLimit>, request: Request) -> Response {
  // The sign-up has its own refusal for a name that can't be read.
  name = account.text_in(request, "name") catch _ { "" }

  // The library won't look up an address until it's confirmed, which takes mail.
  if name.has('@') {
    fail error.bad_request(
      "a name can't have an @, so it can't be an email address",
      code: "bad_name",
    )
  }

  members.sign_up_by_name(request, database)
}

fn log_in(_: Anyone<NoLimit>, request: Request) -> Response {
  members.log_in_by_name(request, database)
}

fn log_out(caller: SignedIn<Text>, request: Request) -> Response {
  members.log_out(request, caller, database)
}

// The account that a planner has named.
pub fn named(tx: Tx, name: Str) -> Account {
  found = tx.members.by_name(name)
  member = if name.has('@') {
    error.check_field(
      "account",
      found,
      "can't be used, so they need to join under a name without an @",
    )
  } else {
    error.check_field("account", found, "hasn't signed up")
  }

  Account { id: member.id, name: member.name }
}
