// Keeping a ranking from the round before.
import tasks
import server/scenarios { anonymous, becomes_true, kill, start }
import ../main { with_server }
import ./fixtures { set_up_own_accounts }
import ./helpers {
  doctor, expect_conflict, hospital, joint_ranking, placements_in, ranking, TestMatch,
}

with scenarios

const royals_ranking = "hospitals/royal/ranking"
const parks_ranking = "hospitals/park/ranking"
const hills_ranking = "hospitals/hill/ranking"
const bos_ranking = "doctors/bo/ranking"
const dis_pairs = "doctors/di/joint-ranking"
const eds_pairs = "doctors/ed/joint-ranking"

// The open round `b`, which follows `a`.
fn set_up_second_round() -> TestMatch {
  a = set_up_own_accounts()
  expect placements_in(a.publish()) == "ann:royal"
  a.next_round("b")
}

fn expect_kept(round: TestMatch, account: Str, path: Str, body: Str) {
  reply = round.keep(account, path)
  expect reply.status() == 200 and reply.body == body
  expect round.get(account, path).body == body
}

// ## What's kept

test "a hospital keeps its ranking without the placed or the latecomers, and can replace it" {
  with_server(() => {
    b = set_up_second_round()
    b.plan([doctor("flo")])
    expect_kept(b, "royal", royals_ranking, ranking("doctors", "cy bo di ed"))

    kill()
    start([])
    expect b.get("royal", royals_ranking).body == ranking("doctors", "cy bo di ed")
    expect b.other("a").get("royal", royals_ranking).body == ranking("doctors", "ann cy bo di ed")
    whole = b.get("planner", "roll")
    expect whole.body.count(`"has_ranking":true`) == 1
    expect whole.json_at("hospitals.2")
      == `{"id":"royal","name":"General","account":"royal","has_ranking":true}`

    b.send("royal", [:rank_doctors("royal", ["flo"])])
    expect b.get("royal", royals_ranking).body == ranking("doctors", "flo")
  })
}

test "a kept ranking has the hospitals that are in the round at that moment, full or not" {
  with_server(() => {
    b = set_up_second_round()
    b.plan([:remove_hospital("park")])
    expect_kept(b, "bo", bos_ranking, ranking("hospitals", "royal hill"))
    expect_kept(b, "ed", eds_pairs, joint_ranking("royal+hill hill+hill"))
    expect b.get("di", dis_pairs).body == joint_ranking("hill+royal hill+hill")

    b.plan([hospital("park", "all", 2, "park")])
    expect b.get("bo", bos_ranking).body == ranking("hospitals", "royal hill")
    expect_kept(b, "bo", bos_ranking, ranking("hospitals", "royal park hill"))
  })
}

test "keeping replaces a ranking even with an empty one, but a refusal leaves it" {
  with_server(() => {
    b = set_up_second_round()
    for id in ["hill", "park"] { b.send(id, [:rank_doctors(id, ["bo"])]) }
    expect_kept(b, "hill", hills_ranking, ranking("doctors", ""))
    expect_conflict(b.keep("park", parks_ranking), "nothing_to_keep")
    expect b.get("park", parks_ranking).body == ranking("doctors", "bo")

    b.publish()
    expect_kept(b.next_round("c"), "hill", hills_ranking, ranking("doctors", ""))
  })
}

test "kept rankings count at closing, and only the round just before can be kept from" {
  with_server(() => {
    b = set_up_second_round()
    b.plan([hospital("royal", "all", 2, "royal")])
    b.send("hill", [:rank_doctors("hill", ["bo", "di", "ed"])])
    expect_kept(b, "royal", royals_ranking, ranking("doctors", "cy bo di ed"))
    expect_kept(b, "bo", bos_ranking, ranking("hospitals", "royal park hill"))
    expect_kept(b, "cy", "doctors/cy/ranking", ranking("hospitals", "royal"))
    report = b.publish()
    expect placements_in(report) == "bo:hill cy:royal"
    expect report.json_at("unplaced") == `["di","ed"]` and report.json_at("stable") == "true"

    c = b.next_round("c")
    expect_conflict(b.keep("royal", royals_ranking), "closed")
    expect_kept(c, "royal", royals_ranking, ranking("doctors", "di ed"))
    expect_conflict(c.keep("di", dis_pairs), "nothing_to_keep")
  })
}

// ## Who may keep it

test "keeping is refused as sealing is, and then if there's nothing to keep" {
  with_server(() => {
    b = set_up_second_round()
    a = b.other("a")
    expect anonymous().post(b.url("{royals_ranking}/keep"), "").status() == 401
    for other in ["bo", "planner"] { expect b.keep(other, royals_ranking).status() == 404 }
    expect b.keep("cy", bos_ranking).status() == 404
    expect b.keep("ann", "doctors/ann/ranking").status() == 404  // She isn't in this round.
    expect b.other("nowhere").keep("royal", royals_ranking).status() == 404
    expect a.keep("bo", royals_ranking).status() == 404
    expect_conflict(a.keep("royal", royals_ranking), "closed")
    expect_conflict(a.keep("bo", bos_ranking), "closed")
    expect b.keep("ed", dis_pairs).status() == 404
    expect_conflict(a.keep("bo", "doctors/bo/joint-ranking"), "closed")
    expect_conflict(b.keep("bo", "doctors/bo/joint-ranking"), "not_a_couple")

    b.plan([doctor("flo")])
    expect_conflict(b.keep("flo", "doctors/flo/ranking"), "nothing_to_keep")

    first = b.open("first")
    first.plan([:put_region("all", none), hospital("royal", "all", 1, "royal"), doctor("bo")])
    first.send("royal", [:rank_doctors("royal", ["bo"])])
    expect_conflict(first.keep("royal", royals_ranking), "nothing_to_keep")
    expect first.get("royal", royals_ranking).body == ranking("doctors", "bo")
  })
}

test "an entry's new account can't keep its ranking, or tell if it had one" {
  heir = each("planner", "flo")
  with_server(() => {
    b = set_up_second_round()
    b.plan([
      hospital("royal", "all", 2, heir),
      hospital("park", "all", 2, heir),
      doctor("bo", heir),
    ])
    never_sealed = b.keep(heir, parks_ranking)
    for (account, path) in [("royal", royals_ranking), ("bo", bos_ranking)] {
      refusal = b.keep(heir, path)
      expect_conflict(refusal, "nothing_to_keep")
      expect refusal.text_at("message") == never_sealed.text_at("message")
      expect b.get(heir, path).status() == 404
      expect b.keep(account, path).status() == 404
    }

    // The accounts that sealed them can, once they have their entries back.
    b.plan([hospital("royal", "all", 1, "royal"), doctor("bo"), :remove_doctor("bo"), doctor("bo")])
    expect_kept(b, "royal", royals_ranking, ranking("doctors", "cy bo di ed"))
    expect_kept(b, "bo", bos_ranking, ranking("hospitals", "royal park hill"))
  })
}

test "a joint ranking is kept only by the same two doctors, even if they parted meanwhile" {
  with_server(() => {
    b = set_up_second_round()
    b.form_couple("di", "bo")
    expect_conflict(b.keep("di", dis_pairs), "nothing_to_keep")
    expect_conflict(b.keep("ed", eds_pairs), "not_a_couple")

    // Bo's own ranking doesn't count while he's in a couple, but he may seal it.
    expect_kept(b, "bo", bos_ranking, ranking("hospitals", "royal park hill"))

    b.form_couple("di", "ed")
    expect_kept(b, "di", dis_pairs, joint_ranking("royal+park hill+royal hill+hill"))
  })
}

test "neither partner can keep a joint ranking that a new account would then read" {
  // Di and Ed's accounts in `b`. Their own two can both read it in `a`.
  (for_di, for_ed) = (each("di", "ed", "planner"), each("di", "ed", "planner"))
  with_server(() => {
    b = set_up_second_round()
    b.plan([doctor("di", for_di), doctor("ed", for_ed)])
    b.send(for_di, [:name_partner("di", "ed")])
    b.send(for_ed, [:name_partner("ed", "di")])
    for (account, path, pairs) in [
      (for_di, dis_pairs, "royal+park hill+royal hill+hill"),
      (for_ed, eds_pairs, "park+royal royal+hill hill+hill"),
    ] {
      if for_di == "planner" or for_ed == "planner" {
        expect_conflict(b.keep(account, path), "nothing_to_keep")
        expect b.get(account, path).status() == 404
      } else {
        expect_kept(b, account, path, joint_ranking(pairs))
      }
    }
  })
}

// ## Races and failures

test "a keeping that races a closing counts if it's accepted, and not otherwise" {
  with_server(() => {
    b = set_up_second_round()
    b.send("hill", [:rank_doctors("hill", ["bo", "di", "ed"])])
    b.plan([hospital("hill", "all", 3, "hill")])
    statuses = simulate(only: [], () => tasks.map_index(3, at => match at {
      0 => b.keep("bo", bos_ranking).status()
      1 => b.keep("di", dis_pairs).status()
      else => b.close().status()
    }))

    placements = placements_in(b.wait_for_result())
    expect (statuses, placements) is ([200, 200, 202], "bo:hill di:hill ed:hill")
      | ([200, 409, 202], "bo:hill")
      | ([409, 200, 202], "di:hill ed:hill")
      | ([409, 409, 202], "")
  })
}

test "whatever fails, a ranking is kept whole or stays as it was" {
  with_server(() => {
    b = set_up_second_round()
    b.send("royal", [:rank_doctors("royal", ["ed"])])
    reply = simulate(() => b.keep("royal", royals_ranking))
    expect becomes_true(20m, () => b.get("royal", royals_ranking).end is :status(200))
    shown = b.get("royal", royals_ranking).body
    expect shown == ranking("doctors", "cy bo di ed")
      or (reply.end is not :status(200) and shown == ranking("doctors", "ed"))
  })
}
