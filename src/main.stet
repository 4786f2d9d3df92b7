// A service that matches new doctors to hospitals. state.stet has the stored data, access.stet says
// who acts for whom, and outcome.stet decides a match.
//
// What must never happen, and what stops it:
// - A couple is split, someone gets a post that wasn't ranked, or a cap is passed. The only way to
//   make an Outcome goes through the check in placement.stet.
// - A result is wrongly called stable. That takes an empty answer from complaints.stet.
// - The result is worked out from something other than what was sealed. closing.stet claims it of
//   the stored rows, as entries.stet reads them.
// - Over several rounds, a doctor gets two posts or a total is passed. rules.stet keeps a round's
//   entries in line with the earlier results, and closing.stet claims it of each new result.
// - Someone else reads a ranking. The claim below lists the ways to open one, and privacy.stet
//   proves that no GET depends on one.
// - A kept ranking gains anything, changes its order or reaches an entry's new account.
//   keeping.stet has claims against each.
// - A couple that a new account has parted is posted from older rankings. rules.stet refuses to
//   leave either partner with one.
// - A planner's replaced password still works. planners.stet saves the new one before any serving.
// - Someone else writes a ranking or names a partner, a removed id passes to someone else, or a
//   closed match changes. rules.stet refuses those, whichever route tries.
//
// Its settings are HOST, PORT, HOSTS, DATA, PLANNER_NAME and PLANNER_PASSWORD.

import cores
import settings
import system
import server/auth
import server/config
import server/http
import server/members
import server/private_rows
import server/saved_state
import ./access
import ./accounts
import ./closing
import ./couples
import ./doctors
import ./hospitals
import ./keeping
import ./matches
import ./planners
import ./privacy
import ./rankings
import ./results
import ./roll
import ./state { database, planner_role }
import ./unsealing

// These are the only ways to open a sealed ranking. Those in access.stet have claims about who may.
claim never uses private_rows.read_as except [
  access.viewer_for,
  access.writer_for,
  access.Viewer.unseal_joint,
  unsealing.market_for,
]

fn add_routes(edit router: http.Router<Text>) {
  accounts.add_routes(edit router)
  matches.add_routes(edit router)
  hospitals.add_routes(edit router)
  doctors.add_routes(edit router)
  roll.add_routes(edit router)
  rankings.add_routes(edit router)
  couples.add_routes(edit router)
  keeping.add_routes(edit router)
  closing.add_routes(edit router)
  results.add_routes(edit router)
  router.health("/healthz", () => true)
}

fn sign_in(request: http.SignInRequest) -> auth.SignIn<Text> {
  members.identify_caller(request, database.members())
}

fn main() {
  system.private_file_modes()  // so that this machine's other users can't read what it saves
  host = settings.host("HOST") else "127.0.0.1"
  port = settings.port("PORT") else 8080
  http_config = http.Config { max_body: 65_536, staff_role: planner_role }

  // Check the settings first, since opening the data may upgrade it, and that can't be undone.
  http_config.validate(host)
  with saved_state.Store = database.open() {
    planners.set_up()
    cores.each(config.core_count(port), _ => {
      http.serve(
        host,
        port,
        http_config,
        sign_in,
        http.coded_errors,
        add_routes,
        store: database.upkeep(),
      )
    })
  }
}
