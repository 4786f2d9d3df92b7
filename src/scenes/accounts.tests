// Joining, logging in and out, and a planner's password.
import random
import server/members
import server/rules
import server/saved_state
import server/scenarios { TestClient, as_user, kill, power_loss, start }
import ../main { with_open_match, with_server }
import ../state { database, planner_role }
import ./helpers {
  ask_to_open, doctor, expect_invalid, hospital, log_in, open_match, send_login, sign_up, TestMatch,
}

with scenarios

// Leaves the server stopped, with an account that was added whatever its name.
fn add_as_an_older_release(name: Str, password: Str, role: Int = 0) {
  kill()
  scenarios.main_host().run_function(() => {
    with saved_state.Store = database.open() {
      hash = members.hash_password(password, database)
      database.change(rules.no_caller(), (_, tx) => {
        member = members.add_account(edit tx, name, hash, database)
        members.set_role(edit tx, member.id, role, members.allowed_by_app(), database)
      })
    }
  })
}

test "logging out ends just that session, for good" {
  with_server(() => {
    (first, second) = (sign_up("ann"), log_in("ann"))
    expect first.post("/logout", "").status() == 204
    expect [first, second].map(client => client.get("/matches").status()) == [401, 200]

    kill()
    start([])
    expect [first, second].map(client => client.get("/matches").status()) == [401, 200]
  })
}

// ## Names

fn expect_told_to_join_again(round: TestMatch, account: Str) {
  round.plan([:put_region("all", none)])
  for entry in [doctor("ann", account), hospital("royal", "all", 1, account)] {
    refusal = round.reply_to("planner", entry)
    expect_invalid(refusal, "account")
    expect refusal.text_at("message").contains("join under a name without an @")
  }
}

test "nobody joins under a name with an @, and planners are told so" {
  name = each("ann.lee@example.org", "hr@royal", "@")
  with_server(() => {
    round = open_match([])
    refusal = send_login("/join", name, "a long password")
    expect refusal.status() == 400 and refusal.text_at("error") == "bad_name"
    expect refusal.text_at("message").contains("@")
    expect send_login("/login", name, "a long password").status() == 401

    expect_told_to_join_again(round, name)
    expect send_login("/join", "ann.lee", "a long password").status() == 200
    round.plan([doctor("ann", "ann.lee")])
  })
}

test "an account that already has an @ logs in, but has to join again to take part" {
  name = "ann.lee@example.org"
  with_server(() => {
    round = open_match([])
    add_as_an_older_release(name, "a long password")
    start([])
    expect send_login("/login", name, "a long password").status() == 200
    expect send_login("/join", name, "a long password").text_at("error") == "bad_name"
    expect_told_to_join_again(round, name)
  })
}

// Pieces that might be trimmed, folded, normalized, escaped or taken for part of an address.
const name_pieces: List<Text> = [
  "ann",
  "Lee",
  "example.org",
  "7",
  " ",
  ".",
  "-",
  "+",
  ":",
  "/",
  "%40",
  "\"",
  "@",
  "＠",
  "é",
  "e\u{301}",
  "İ",
  "ß",
  "李",
  "🩺",
  "\u{200d}",
  "\u{3000}",
  "twenty-one-characters",
]

test "whoever can join can be entered as a doctor and as a hospital" {
  var rng = random.new(each(0..10))
  with_server(() => {
    round = open_match([])
    round.plan([:put_region("all", none)])
    for at in 0..30 {
      pieces = List.filled_by(1 + rng.below(4), _ => name_pieces[rng.below(name_pieces.size)])
      name = pieces.join("")
      joined = send_login("/join", name, "a long password")
      if joined.status() != 200 {
        expect joined.text_at("error") is "bad_name" | "taken"
        continue
      }

      round.plan([doctor("{at}", name), hospital("{at}", "all", 1, name)])
      own = as_user("member-{at}").with_login(joined).get(round.url("me"))
      expect own.text_at("doctors.0.id") == "{at}" and own.text_at("hospitals.0.id") == "{at}"
    }
  })
}

test "a planner's name may have an @" {
  name = "planner@example.org"
  with_server(() => {
    start(["PLANNER_NAME={name}"])
    var round = TestMatch([])
    round.clients["planner"] = log_in(name, "planner password")
    round.open("2027").plan([doctor("ann", name)])
  })
}

// ## A planner's password

fn restart_with(name: Str, password: Str) {
  start(["PLANNER_NAME={name}", "PLANNER_PASSWORD={password}"])
}

// This is 200 for a planner, 403 for any other account, and 401 once the token has ended.
fn roll_status(client: TestClient) -> Int { client.get("/matches/2027/roll").status() }

test "a start with a new password replaces that planner's, and ends only their sessions" {
  with_open_match(() => {
    restart_with("second", "second password")
    (leaked, second, ann) = (log_in("planner"), log_in("second"), sign_up("ann"))
    restart_with("planner", "a new password")
    expect send_login("/login", "planner", "planner password").status() == 401
    renewed = log_in("planner", "a new password")
    expect [leaked, renewed, second, ann].map(roll_status) == [401, 200, 200, 403]

    start([])
    restart_with("", "")
    expect [leaked, renewed, second, ann].map(roll_status) == [401, 200, 200, 403]
  })
}

test "a start with an invalid password, or an ordinary account's name, changes nothing" {
  with_open_match(() => {
    (planner, ann) = (log_in("planner"), sign_up("ann"))
    since = scenarios.checkpoint()
    restart_with("planner", "x")
    expect since.was_logged("PLANNER_PASSWORD: it has to be 8 to 4096 characters")
    expect [planner, log_in("planner")].map(roll_status) == [200, 200]

    restart_with("ann", "not her password")
    expect send_login("/login", "ann", "not her password").status() == 401
    expect [ann, log_in("ann")].map(roll_status) == [403, 403]
  })
}

test "the password of a planner from an older release is replaced too" {
  password = each("elder password", "a new password")
  with_open_match(() => {
    add_as_an_older_release("elder", "elder password", planner_role)
    restart_with("elder", password)
    expect send_login("/login", "elder", "elder password").status()
      == if password == "elder password" { 200 } else { 401 }

    elder = log_in("elder", password)
    start([])
    expect roll_status(elder) == 200
  })
}

// The passwords that have been given for one account with the latest last, and its tokens.
data Credentials {
  status: Int,
  passwords: List<Text>,
  live: List<TestClient>,
  ended: List<TestClient> = [],
}

test "after any run of starts, a planner has just their last valid password and its tokens" {
  var rng = random.new(each(0..12))
  names: List<Text> = ["planner", "PLANNER", "mailed@example.org", "ann", ""]
  valid: List<Text> = ["planner password", "Planner password", "planner password "]
  invalid: List<Text> = ["x", "password", "planner password\n", ""]
  with_open_match(() => {
    var accounts = Map<Text, Credentials>.of_pairs([
      (
        "planner",
        Credentials { status: 200, passwords: ["planner password"], live: [log_in("planner")] },
      ),
      ("ann", Credentials { status: 403, passwords: ["ann password"], live: [sign_up("ann")] }),
    ])
    for _ in 0..8 {
      is_valid = rng.below(4) > 0
      name = names[rng.below(names.size)]
      password = if is_valid {
        valid[rng.below(valid.size)]
      } else {
        invalid[rng.below(invalid.size)]
      }

      if rng.below(2) == 0 { power_loss() }
      restart_with(name, password)
      if is_valid and name is not "ann" | "" {
        edit given = accounts.get_or_insert(name.lower_ascii(), Credentials {
          status: 200,
          passwords: [],
          live: [],
        })

        if given.passwords.last() != some(password) {
          given.ended.append(replace(edit given.live, []))
        }

        given.passwords.push(password)
      }

      for account, edit known in accounts {
        current = known.passwords.last() else panic("it was added with one")
        for other in known.passwords + [password] {
          if other != current { expect send_login("/login", account, other).status() != 200 }
        }

        known.live.push(log_in(account, current))
        expect known.live.all(client => roll_status(client) == known.status)
        expect known.ended.all(client => roll_status(client) == 401)
      }
    }
  })
}

test "whatever fails during a start, a planner's password is replaced before anyone is served" {
  with_open_match(() => {
    leaked = log_in("planner")
    kill()
    simulate(() => {
      restart_with("planner", "a new password")
      expect leaked.get("/matches/2027/roll").end is not :status(200)
    })

    expect [leaked, log_in("planner", "a new password")].map(roll_status) == [401, 200]
    expect send_login("/login", "planner", "planner password").status() == 401
  })
}
