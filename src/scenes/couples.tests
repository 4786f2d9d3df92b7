// How a couple forms, what it has a claim on, and what each way of parting does to its rankings.
import server/scenarios
import ../ledger { Step }
import ../main { with_server }
import ./fixtures { postings_told, set_up_match, set_up_rankings }
import ./helpers {
  doctor, expect_invalid, hospital, joint_ranking, one_post_hospital, open_match, placements_in,
  ranking, TestMatch,
}
import ./refereed { refereed_report }

with scenarios

const anns_ranking = "doctors/ann/ranking"
const anns_pairs = "doctors/ann/joint-ranking"
const bos_pairs = "doctors/bo/joint-ranking"

test "a couple takes both partners' consent, and each sees the list from their own side" {
  with_server(() => {
    round = set_up_match()
    expect round.reply_to("ann", :name_partner("ann", "ann")).status() == 400
    expect round.reply_to("ann", :name_partner("bo", "ann")).status() == 404
    round.send("ann", [:name_partner("ann", "bo")])
    expect round.put("ann", anns_pairs, joint_ranking("royal+hill")).text_at("error")
      == "not_a_couple"

    round.send("bo", [:name_partner("bo", "ann")])
    round.send("cy", [:name_partner("cy", "ann")])
    expect round.put("bo", bos_pairs, joint_ranking("royal+moon")).status() == 400
    expect round.put("bo", bos_pairs, joint_ranking("royal+hill royal+hill")).status() == 400
    expect round.put("bo", bos_pairs, joint_ranking("royal+hill mercy+mercy")).status() == 204
    for other in ["planner", "cy"] {
      expect round.get(other, anns_pairs).status() == 404
      expect round.put(other, anns_pairs, joint_ranking("")).status() == 404
    }

    // Neither of these parts the couple.
    round.send("ann", [:name_partner("ann", "bo")])
    round.send("cy", [:drop_partner("cy")])
    expect round.get("bo", bos_pairs).body == joint_ranking("royal+hill mercy+mercy")
    expect round.get("ann", anns_pairs).body == joint_ranking("hill+royal mercy+mercy")
    expect round.get("ann", "me").text_at("doctors.0.partner") == "bo"
  })
}

// Ann would rather go to Vale and leave Royal's one post to Bo, but Cy wants it too.
fn handover(royal_ranks: List<Text>) -> List<Step> {
  var steps: List<Step> = [:put_region("all", none)]
  for id in ["ann", "bo", "cy"] { steps.push(doctor(id, "bo")) }
  steps.append(one_post_hospital("royal", "all", royal_ranks))
  steps.append(one_post_hospital("hill", "all", ["bo"]) + one_post_hospital("vale", "all", ["ann"]))
  steps.append([:name_partner("ann", "bo"), :name_partner("bo", "ann")])
  steps.push(:rank_pairs("ann", [["vale", "royal"], ["royal", "hill"]]))
  steps.push(:rank_hospitals("cy", ["royal"]))
  steps
}

test "a couple has no claim on the post that one would leave, unless the other outranks them" {
  is_bo_first = each(false, true)
  steps = handover(if is_bo_first { ["bo", "ann", "cy"] } else { ["ann", "cy", "bo"] })
  with_server(() => {
    report = refereed_report(steps)
    expect report.json_at("stable") == "true" and report.json_at("complaints") == "[]"
    expect report.json_at("unplaced") == `["cy"]`
    expect placements_in(report)
      == if is_bo_first { "ann:vale bo:royal" } else { "ann:royal bo:hill" }
    expect report.int_at("vacancies.size") == 1
    expect report.text_at("vacancies.0.hospital") == if is_bo_first { "hill" } else { "vale" }
  })
}

// ## Parting

// What may happen to Bo while he and Ann are a couple. All but a new name part them.
type Change =
  | leaves
  | names_another
  | is_removed
  | is_renamed
  | gets_new_account
  | leaves_and_gets_new_account

// His new account is "cy".
fn change_bo(round: TestMatch, change: Change) {
  match change {
    :leaves => round.send("bo", [:drop_partner("bo")])
    :names_another => {
      round.plan([doctor("cy")])
      round.send("bo", [:name_partner("bo", "cy")])
    }
    :is_removed => round.plan([:remove_doctor("bo")])
    :is_renamed => round.plan([:put_doctor("bo", "bo", "Bo Kim")])
    :gets_new_account => round.plan([doctor("bo", "cy")])
    :leaves_and_gets_new_account => {
      round.send("bo", [:drop_partner("bo")])
      round.send("ann", [:name_partner("ann", "bo")])
      round.plan([doctor("bo", "cy")])
    }
  }
}

test "however a couple parts, its joint ranking goes" {
  change = each(Change.all.filter(it => it != :is_renamed))
  with_server(() => {
    round = set_up_match()
    round.form_couple("ann", "bo")
    round.send("ann", [:rank_pairs("ann", [["royal", "hill"]])])
    change_bo(round, change)
    if change is :gets_new_account | :leaves_and_gets_new_account {
      round.send("cy", [:name_partner("bo", "ann")])  // Ann agreed to someone else.
    }

    expect round.get("ann", anns_pairs).status() == 404
    expect round.get("ann", "me").json_at("doctors.0")
      == `{"id":"ann","name":"Dr ann","account":"ann","has_ranking":false}`
  })
}

test "a partner who left can't bring the couple back alone" {
  change = each(Change.leaves, Change.names_another)
  with_server(() => {
    round = set_up_match()
    round.form_couple("ann", "bo")
    change_bo(round, change)

    round.send("bo", [:name_partner("bo", "ann")])
    expect round.put("bo", bos_pairs, joint_ranking("royal+hill")).status() == 409

    round.send("ann", [:name_partner("ann", "bo")])
    expect round.put("bo", bos_pairs, joint_ranking("royal+hill")).status() == 204
  })
}

test "a parted couple's own rankings count again, and a removed hospital is skipped" {
  with_server(() => {
    round = set_up_rankings()
    round.send("ann", [:drop_partner("ann")])
    round.plan([:remove_hospital("royal")])
    round.publish()
    expect postings_told(round) == `null "mercy" "hill"`
  })
}

// Ann ranked only Island, and then she and Bo became a couple who want only Royal.
fn set_up_royal_couple(posts_at_royal: Int = 2) -> TestMatch {
  round = open_match(["officer", "ann", "bo", "cy"])
  round.plan([doctor("ann"), doctor("bo"), :put_region("all", none)])
  for (id, capacity) in [("royal", posts_at_royal), ("island", 1)] {
    round.plan([hospital(id, "all", capacity, "officer")])
    round.send("officer", [:rank_doctors(id, ["ann", "bo"])])
  }

  round.send("ann", [:rank_hospitals("ann", ["island"])])
  round.form_couple("ann", "bo")
  round.send("ann", [:rank_pairs("ann", [["royal", "royal"]])])
  round
}

type Afterwards = does_nothing | rejoins | ranks_again

test "a partner's new account leaves both without a ranking, until they seal again" {
  afterwards = each(Afterwards.all)
  with_server(() => {
    round = set_up_royal_couple()
    change_bo(round, :gets_new_account)
    expect round.get("planner", "roll").json_at("doctors")
      == `[{"id":"ann","name":"Dr ann","account":"ann","has_ranking":false},`
        + `{"id":"bo","name":"Dr bo","account":"cy","has_ranking":false}]`
    expect round.get("ann", anns_ranking).status() == 404

    round.send("cy", [:name_partner("bo", "ann"), :rank_hospitals("bo", ["royal"])])
    match afterwards {
      :does_nothing => expect placements_in(round.publish()) == "bo:royal"
      :rejoins => {
        round.send("ann", [:name_partner("ann", "bo"), :rank_pairs("ann", [["royal", "royal"]])])
        expect placements_in(round.publish()) == "ann:royal bo:royal"
      }
      :ranks_again => {
        round.send("ann", [:rank_hospitals("ann", ["island"])])
        expect placements_in(round.publish()) == "ann:island bo:royal"
      }
    }
  })
}

test "a doctor's own ranking outlasts every other change to their partner" {
  change = each(Change.all.filter(it => it != :gets_new_account))
  with_server(() => {
    round = set_up_royal_couple()
    change_bo(round, change)
    expect round.get("ann", anns_ranking).body == ranking("hospitals", "island")
    expect placements_in(round.publish())
      == if change == :is_renamed { "ann:royal bo:royal" } else { "ann:island" }
  })
}

test "neither the same account in capitals nor a refused one parts a couple" {
  with_server(() => {
    round = set_up_royal_couple()
    round.plan([doctor("bo", "BO")])
    expect_invalid(round.reply_to("planner", doctor("bo", "nobody")), "account")

    expect round.get("planner", "roll").json_at("doctors")
      == `[{"id":"ann","name":"Dr ann","account":"ann","partner":"bo","has_ranking":true},`
        + `{"id":"bo","name":"Dr bo","account":"bo","partner":"ann","has_ranking":true}]`
    expect round.get("ann", anns_ranking).body == ranking("hospitals", "island")
    expect placements_in(round.publish()) == "ann:royal bo:royal"
  })
}

test "a partner's new account deletes a kept ranking, but it can be kept again" {
  island = ranking("hospitals", "island")
  with_server(() => {
    first = set_up_royal_couple(posts_at_royal: 1)
    expect placements_in(first.publish()) == ""

    second = first.next_round("second")
    expect second.keep("ann", anns_ranking).status() == 200
    change_bo(second, :gets_new_account)
    expect second.get("ann", anns_ranking).status() == 404
    expect first.get("ann", anns_ranking).body == island

    kept = second.keep("ann", anns_ranking)
    expect kept.status() == 200 and kept.body == island
    expect second.keep("officer", "hospitals/island/ranking").status() == 200
    report = second.publish()
    expect placements_in(report) == "ann:island"
    expect report.json_at("unplaced") == `["bo"]` and report.json_at("stable") == "true"
  })
}
