// Opening a match, and entering and removing its regions, hospitals and doctors.
import server/scenarios { anonymous, kill, start }
import ../main { with_server }
import ./fixtures { set_up_match }
import ./helpers {
  ask_to_open, expect_conflict, expect_invalid, hospital, log_in, open_match, sign_up, TestMatch,
}

with scenarios

test "only a planner opens a match, and it survives a crash" {
  with_server(() => {
    (planner, ann) = (log_in("planner"), sign_up("ann"))
    expect ask_to_open(anonymous(), "2027").status() == 401
    expect ask_to_open(ann, "2027").status() == 403
    expect ask_to_open(planner, "Not an id").status() == 400
    expect ask_to_open(planner, "2027").status() == 201
    expect ask_to_open(planner, "2027").status() == 409

    kill()
    start([])
    expect ann.get("/matches").json_at("matches")
      == `[{"id":"2027","name":"First postings","stage":"open"}]`
  })
}

test "a planner enters regions and hospitals, which everyone may see" {
  with_server(() => {
    unopened = TestMatch(["ann"])
    expect unopened.reply_to("planner", :put_region("city", 2)).status() == 404
    round = unopened.open(unopened.id)
    expect round.reply_to("planner", :put_region("city", -1)).status() == 400
    round.plan([:put_region("city", 2), :put_region("rural", none)])

    for (region, account, field) in [("moon", "ann", "region"), ("city", "nobody", "account")] {
      refusal = round.reply_to("planner", hospital("royal", region, 3, account))
      expect refusal.text_at("field") == field
    }

    round.plan([hospital("royal", "city", 3, "ann")])
    listing = round.get("ann", "hospitals")
    expect listing.json_at("regions") == `[{"id":"city","cap":2},{"id":"rural","cap":null}]`
    expect listing.json_at("hospitals")
      == `[{"id":"royal","name":"General","region":"city","capacity":3}]`

    expect round.reply_to("planner", :remove_region("city")).status() == 409
    round.plan([:remove_hospital("royal")])
    expect round.reply_to("planner", :remove_hospital("royal")).status() == 404
    round.plan([:remove_region("city")])
  })
}

test "a region's cap has to be stated, though it may be null" {
  with_server(() => {
    round = open_match([])
    round.plan([:put_region("city", 1)])
    for region in ["city", "new"] {
      expect_invalid(round.put("planner", "regions/{region}", `{}`), "cap")
    }

    expect round.get("planner", "hospitals").json_at("regions") == `[{"id":"city","cap":1}]`

    round.plan([:put_region("city", none)])
    expect round.get("planner", "hospitals").json_at("regions") == `[{"id":"city","cap":null}]`
  })
}

test "a match has at most 500 regions, and a cap is at most 1,000,000" {
  with_server(() => {
    round = open_match([])
    for at in 0..500 { round.plan([:put_region("{at}", none)]) }
    one_more = round.reply_to("planner", :put_region("new", none))
    expect_conflict(one_more, "conflict")
    expect one_more.text_at("message") == "the match has as many of those as it can take"

    round.plan([:put_region("0", 1_000_000)])
    expect_invalid(round.reply_to("planner", :put_region("0", 1_000_001)), "cap")

    round.plan([:remove_region("1"), :put_region("new", none)])
  })
}

test "planners and hospitals see who is enrolled, and doctors see only themselves" {
  with_server(() => {
    round = set_up_match()
    round.plan([:remove_doctor("cy")])

    expect round.get("planner", "roll").text_at("doctors.1.account") == "bo"
    expect round.get("officer", "hospitals/hill/applicants").json_at("doctors")
      == `[{"id":"ann","name":"Dr ann"},{"id":"bo","name":"Dr bo"}]`
    expect round.get("officer", "me").int_at("hospitals.size") == 3
    expect round.get("ann", "me").int_at("doctors.size") == 1
    expect round.get("cy", "me").body == `{"doctors":[],"hospitals":[]}`
    expect round.get("ann", "roll").status() == 403
    expect round.get("ann", "hospitals/hill/applicants").status() == 404
  })
}

// ## Removed ids

test "a removed hospital's id can't go to another hospital in that match" {
  with_server(() => {
    round = set_up_match()
    round.plan([hospital("h1", "rural", 1, "officer", "Royal")])
    round.plan([hospital("h2", "rural", 1, "officer", "Hill")])
    round.send("ann", [:rank_hospitals("ann", ["h1", "h2"])])
    round.send("officer", [:rank_doctors("h2", ["ann"])])
    round.plan([:remove_hospital("h1")])

    far = hospital("h1", "rural", 1, "officer", "Far")
    for _ in 0..2 {
      for entry in [far, hospital("h1", "rural", 1, "bo", "Royal")] {
        expect_conflict(round.reply_to("planner", entry), "id_used")
      }

      kill()
      start([])
    }

    round.publish()
    expect round.get("ann", "doctors/ann/posting").text_at("hospital") == "h2"

    round.open("2028").plan([:put_region("rural", none), far])
  })
}

test "a removed doctor's id and ranks come back only for that doctor" {
  with_server(() => {
    round = set_up_match()
    round.plan([hospital("h1", "rural", 1, "officer", "Royal")])
    round.plan([:put_doctor("d1", "ann", "Ann"), :put_doctor("d2", "cy", "Cy")])
    round.send("officer", [:rank_doctors("h1", ["d1", "d2"])])
    round.send("cy", [:rank_hospitals("d2", ["h1"])])
    round.plan([:remove_doctor("d1")])

    expect_conflict(round.reply_to("planner", :put_doctor("d1", "bo", "Bo")), "id_used")
    round.plan([:put_doctor("d1", "ann", "Ann")])
    round.send("ann", [:rank_hospitals("d1", ["h1"])])
    expect round.publish().json_at("placements") == `[{"doctor":"d1","hospital":"h1"}]`
  })
}

test "an id that nobody ranked is refused in the same way" {
  with_server(() => {
    round = set_up_match()
    round.plan([:put_doctor("d9", "ann", "Ann"), :remove_doctor("d9")])
    expect_conflict(round.reply_to("planner", :put_doctor("d9", "ann", "Di")), "id_used")
  })
}
