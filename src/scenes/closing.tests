// Closing a match, and the result that everyone then gets.
import error
import tasks
import server/jobs
import server/saved_state
import server/scenarios { becomes_true, power_loss, start, wait }
import ../ledger { Step }
import ../main { with_server }
import ../state { database }
import ./fixtures { postings_told, set_up_rankings }
import ./helpers { doctor, hospital, one_post_hospital, open_match, placements_in, sign_up }
import ./refereed { refereed_report }

with scenarios

test "closing freezes the entries, and then everyone gets their own postings" {
  with_server(() => {
    round = set_up_rankings()
    expect round.get("ann", "doctors/ann/posting").text_at("error") == "no_result"
    expect round.close("ann").status() == 403
    expect round.close().status() == 202

    late = [
      round.close(),
      round.reply_to("planner", :put_region("city", 3)),
      round.reply_to("planner", :remove_doctor("cy")),
      round.reply_to("officer", :rank_doctors("royal", [])),
      round.reply_to("cy", :rank_hospitals("cy", [])),
      round.reply_to("ann", :rank_pairs("ann", [])),
      round.reply_to("ann", :drop_partner("ann")),
    ]
    expect late.all(reply => reply.text_at("error") == "closed")

    round.wait_for_result()
    expect postings_told(round) == `"mercy" "hill" "royal"`
    expect round.get("officer", "hospitals/hill/postings").body == `{"doctors":["bo"]}`
    expect round.get("cy", "doctors/ann/posting").status() == 404
    expect round.get("cy", "hospitals/hill/postings").status() == 404
  })
}

test "planners get the placements, the vacancies and each region's intake" {
  with_server(() => {
    round = set_up_rankings()
    _ = sign_up("di")
    round.plan([doctor("di")])
    report = round.publish()
    expect round.get("ann", "result").status() == 403

    expect report.json_at("stable") == "true" and report.json_at("complaints") == "[]"
    expect report.json_at("placements")
      == `[{"doctor":"ann","hospital":"mercy"},{"doctor":"bo","hospital":"hill"},`
        + `{"doctor":"cy","hospital":"royal"}]`
    expect report.json_at("unplaced") == `["di"]`
    expect report.json_at("vacancies") == `[{"hospital":"mercy","region":"city","posts":1}]`
    expect report.json_at("regions")
      == `[{"id":"city","cap":2,"placed":2},{"id":"rural","cap":null,"placed":1}]`

    power_loss()
    start([])
    expect round.get("planner", "result").body == report.body
  })
}

test "a match with no entries gets an empty result, and so does its next round" {
  fields = `"stable":true,"orders_tried":1,"placements":[],"unplaced":[],"vacancies":[],`
    + `"regions":[],"complaints":[]`
  with_server(() => {
    round = open_match([])
    expect round.publish().body == `{` + fields + `}`
    expect round.next_round("next").publish().body == `{` + fields + `,"earlier":[]}`
  })
}

type Oddity =
  | region_cap_of_0
  | capacity_of_0
  | one_sided_partner
  | hospital_is_back
  | doctor_is_back

test "a doctor's posting, after each odd change to the entries" {
  var steps: List<Step> = [:put_region("city", 5), :put_region("rural", none)]
  steps.append([doctor("a", "bo"), doctor("b", "bo")])
  steps.append(
    one_post_hospital("royal", "city", ["a"]) + one_post_hospital("hill", "rural", ["a"])
  )
  steps.push(:rank_hospitals("a", ["royal", "hill"]))
  (change, posting): (List<Step>, Text) = match each(Oddity.all) {
    :region_cap_of_0 => ([:put_region("city", 0)], "hill")
    :capacity_of_0 => ([hospital("royal", "city", 0, "ann")], "hill")
    :one_sided_partner => ([:name_partner("a", "b")], "royal")

    // An entry that comes back has lost its own ranking, but is still in other people's.
    :hospital_is_back => ([:remove_hospital("royal"), hospital("royal", "city", 1, "ann")], "hill")
    :doctor_is_back =>
      ([:remove_doctor("a"), doctor("a", "bo"), :rank_hospitals("a", ["hill"])], "hill")
  }

  with_server(() => {
    expect placements_in(refereed_report(steps + change)) == "a:{posting}"
  })
}

// ## Complaints

test "offers that always loop end in a result that isn't called stable, with its complaint" {
  with_server(() => {
    round = set_up_rankings()
    round.send("officer", [:rank_doctors("royal", ["ann", "cy"])])
    round.send("officer", [:rank_doctors("hill", ["cy", "bo"])])
    round.send("ann", [:rank_pairs("ann", [["royal", "hill"]])])

    report = round.publish()
    expect report.json_at("stable") == "false" and report.int_at("orders_tried") == 20

    // The loop has three states, and the lottery decides at which it's cut.
    expect report.json_at("complaints") == match report.json_at("placements.0") {
      `{"doctor":"cy","hospital":"hill"}` =>
        `[{"wanted":[{"doctor":"cy","hospital":"royal"}],"ground":"vacancy"}]`
      `{"doctor":"cy","hospital":"royal"}` =>
        `[{"wanted":[{"doctor":"ann","hospital":"royal"},{"doctor":"bo","hospital":"hill"}],`
          + `"ground":"vacancy"}]`
      else => `[{"wanted":[{"doctor":"cy","hospital":"hill"}],"ground":"outranks"}]`
    }
  })
}

test "planners hear of every complaint, each on its own ground" {
  var steps: List<Step> = [:put_region("city", 1), :put_region("rural", none)]
  for id in ["a", "b", "c", "d", "e"] { steps.push(doctor(id, "bo")) }

  // A couple and a single doctor chase each other through two rural hospitals.
  steps.append(one_post_hospital("hill", "rural", ["a", "c"]))
  steps.append(one_post_hospital("vale", "rural", ["c", "b"]))
  steps.append([:name_partner("a", "b"), :name_partner("b", "a")])
  steps.append([:rank_pairs("b", [["vale", "hill"]]), :rank_hospitals("c", ["hill", "vale"])])

  // Two more do the same for the city's one place.
  steps.append(one_post_hospital("royal", "city", ["e", "d"]))
  steps.append(one_post_hospital("mercy", "city", ["d", "e"]))
  steps.append([:rank_hospitals("d", ["royal", "mercy"]), :rank_hospitals("e", ["mercy", "royal"])])
  with_server(() => {
    report = refereed_report(steps)
    expect report.int_at("complaints.size") == 2
    expect report.text_at("complaints.0.ground") is "vacancy" | "outranks"
    expect report.text_at("complaints.1.ground") == "move_within_region"
  })
}

// ## Races and failures

test "a ranking that races two closings counts if it's accepted, and not otherwise" {
  with_server(() => {
    round = set_up_rankings()
    statuses = simulate(only: [], () => tasks.map_index(3, at => {
      if at > 0 { return round.close().status() }
      round.reply_to("cy", :rank_hospitals("cy", [])).status()
    }))

    expect statuses[1..].sorted() == [202, 409]

    round.wait_for_result()
    expect (statuses[0], postings_told(round)) is (204, `"royal" "hill" null`)
      | (409, `"mercy" "hill" "royal"`)
  })
}

test "whatever fails, a match whose closing was accepted gets its result" {
  with_server(() => {
    round = set_up_rankings()
    reply = simulate(() => {
      sent = round.close()
      wait(2s)
      sent
    })

    if reply.end is not :status(202) { _ = round.close() }

    round.wait_for_result()
    expect postings_told(round) == `"mercy" "hill" "royal"`
  })
}

// A scene has no memory limit, so this stands in for a server whose every closing runs out.
data FailingClosings {}
FailingClosings is jobs.Queue { name = "closings" }

// Returns how many closings have failed.
fn fail_closings_for(time: Duration) -> Int {
  scenarios.main_host().run_function(() => {
    with saved_state.Store = database.open() {
      options = jobs.Options { give_up: :not_ever }
      _ = tasks.race(
        () => FailingClosings {}.run_calls(
          database,
          :exact,
          _ => fail error.other("out of memory"),
          options,
        ),
        () => { _ = tasks.sleep(time) },
      )
      database.jobs().stuck(FailingClosings {}).size
    }
  })
}

test "a start tries every unfinished closing at once, however long it has failed" {
  failing_for = each(20s, 17m, 10h)
  with_server(() => {
    round = set_up_rankings()
    both = [round, round.open("other")]

    // The disk is slow, so that the power fails before either result is saved.
    scenarios.set_disk_fault(:slow(2s))
    _ = tasks.map(both, it => it.close())
    power_loss()
    scenarios.set_disk_fault(:ok)
    expect fail_closings_for(failing_for) == 2

    start([])
    expect becomes_true(2s, () => both.all(it => it.stage() == "published"))
    expect postings_told(round) == `"mercy" "hill" "royal"`

    report = round.get("planner", "result").body
    start([])
    wait(20m)
    expect round.get("planner", "result").body == report
  })
}
