// Each scene here runs in two worlds that differ only in one sealed ranking, and passes if the
// outsiders can't tell the two apart.
import server/scenarios
import server/two_worlds
import ../ledger { Step }
import ../main { with_server }
import ./fixtures { postings_told, set_up_match, set_up_own_accounts, set_up_rankings }
import ./helpers { doctor, hospital, joint_ranking, placements_in, ranking, TestMatch }

with scenarios

test "no hospital or other doctor can tell that Ann has ranked, or what" {
  set_time_limit(5m)
  two_worlds.run(with_server, worlds => {
    round = set_up_match()
    _ = worlds.secretly(
      owner: round.clients["ann"],
      outsiders: [round.clients["officer"], round.clients["bo"]],
      () => round.reply_to("ann", :rank_hospitals("ann", ["royal"])),
    )
    for outsider in ["officer", "bo"] {
      _ = round.reply_to(outsider, :rank_pairs("ann", [["royal", "hill"]]))
      for path in ["hospitals/royal/ranking", "doctors/ann/ranking", "doctors/ann/joint-ranking"] {
        _ = round.keep(outsider, path)
      }
    }
  })
}

type Sealer = hospital | single | couple

// The owner seals the first ranking in one world, and the second in the other.
data Secret { owner: Text, path: Text, first: Text, second: Text }

fn Secret.seal(self, edit worlds: two_worlds.Worlds, round: TestMatch, outsiders: [Text]) {
  reply = worlds.secretly_either(
    round.clients[@owner],
    outsiders.map(account => round.clients[account]),
    () => round.put(@owner, @path, @first),
    () => round.put(@owner, @path, @second),
  )
  expect reply.status() == 204
}

// Both rankings lead to the same placements, so that even the result mustn't tell them apart. Only
// the second names the entries that are then removed.
fn set_up_secret(edit worlds: two_worlds.Worlds, sealer: Sealer) -> TestMatch {
  round = set_up_rankings()
  round.plan([:put_region("isles", 1), hospital("annex", "isles", 1, "ann"), doctor("di", "ann")])

  (owner, bystander, path) = match sealer {
    :hospital => ("officer", "ann", "hospitals/mercy/ranking")
    :single => ("cy", "officer", "doctors/cy/ranking")
    :couple => ("bo", "cy", "doctors/bo/joint-ranking")
  }

  (first, second) = match sealer {
    :hospital => (ranking("doctors", "bo ann"), ranking("doctors", "di cy ann bo"))
    :single => (ranking("hospitals", "royal"), ranking("hospitals", "annex mercy royal hill"))
    :couple => (joint_ranking("hill+mercy"), joint_ranking("annex+hill hill+royal hill+mercy"))
  }

  outsiders: List<Text> = ["planner", bystander]
  Secret { owner, path, first, second }.seal(edit worlds, round, outsiders)

  for outsider in outsiders {
    for sealed in ["hospitals/mercy/ranking", "doctors/cy/ranking", "doctors/bo/joint-ranking"] {
      _ = round.keep(outsider, sealed)
    }
  }

  for removal in [Step.remove_doctor("di"), :remove_hospital("annex"), :remove_region("isles")] {
    _ = round.reply_to(bystander, removal)
    round.plan([removal])
  }

  round
}

test "neither a planner nor anyone else can tell what's in a ranking" {
  set_time_limit(5m)
  sealer = each(Sealer.all)
  two_worlds.run(with_server, worlds => { _ = set_up_secret(edit worlds, sealer) })
}

// A closed match refuses its writes, and the test above tries them all.
const writes: [Str] = [
  "POST /join",
  "POST /login",
  "POST /logout",
  "POST /matches",
  "POST /matches/:match_id/close",
  "POST /matches/:match_id/next-round",
  "POST /matches/:match_id/hospitals/:hospital/ranking/keep",
  "POST /matches/:match_id/doctors/:doctor/ranking/keep",
  "POST /matches/:match_id/doctors/:doctor/joint-ranking/keep",
  "PUT /matches/:match_id/regions/:region",
  "PUT /matches/:match_id/hospitals/:hospital",
  "PUT /matches/:match_id/hospitals/:hospital/ranking",
  "PUT /matches/:match_id/doctors/:doctor",
  "PUT /matches/:match_id/doctors/:doctor/ranking",
  "PUT /matches/:match_id/doctors/:doctor/partner",
  "PUT /matches/:match_id/doctors/:doctor/joint-ranking",
  "DELETE /matches/:match_id/regions/:region",
  "DELETE /matches/:match_id/hospitals/:hospital",
  "DELETE /matches/:match_id/doctors/:doctor",
  "DELETE /matches/:match_id/doctors/:doctor/partner",
]

test "a stable result tells no more about a ranking than its placements do" {
  set_time_limit(5m)
  sealer = each(Sealer.all)
  two_worlds.run(with_server, except: writes, worlds => {
    round = set_up_secret(edit worlds, sealer)
    round.publish()
    expect postings_told(round) == `"mercy" "hill" "royal"`
  })
}

test "a later round tells nothing of an earlier one's rankings, even to an entry's new account" {
  set_time_limit(5m)
  sealer = each(Sealer.all)
  two_worlds.run(with_server, except: writes, worlds => {
    first = set_up_secret(edit worlds, sealer)
    first.publish()
    second = first.next_round("b")
    second.plan([hospital("mercy", "city", 2, "planner")])
    second.publish()
  })
}

test "keeping tells nothing of a ranking to others, even to an entry's new account" {
  set_time_limit(5m)
  (owner, path, first, second) = match each(Sealer.all) {
    :hospital =>
      ("hill", "hospitals/hill/ranking", ranking("doctors", "ann"), ranking("doctors", "cy ann"))
    :single =>
      ("bo", "doctors/bo/ranking", ranking("hospitals", "royal"), ranking("hospitals", "hill park"))
    :couple => ("di", "doctors/di/joint-ranking", joint_ranking(""), joint_ranking("park+hill"))
  }

  two_worlds.run(with_server, except: writes, worlds => {
    a = set_up_own_accounts()
    Secret { owner, path, first, second }.seal(edit worlds, a, ["planner"])
    expect placements_in(a.publish()) == "ann:royal"
    b = a.next_round("b")
    expect b.keep(owner, path).status() == 200

    // The planner takes over Hill, Bo and Ed, and Di agrees to be a couple again.
    b.plan([
      hospital("hill", "all", 2, "planner"),
      doctor("bo", "planner"),
      doctor("ed", "planner"),
    ])
    b.send("di", [:name_partner("di", "ed")])
    b.send("planner", [:name_partner("ed", "di")])
    _ = b.keep("di", "doctors/di/joint-ranking")
    for taken in ["hospitals/hill/ranking", "doctors/bo/ranking", "doctors/ed/joint-ranking"] {
      _ = b.keep("planner", taken)
      _ = b.get("planner", taken)
    }
  })
}
