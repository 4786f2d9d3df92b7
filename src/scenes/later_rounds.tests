// Rounds that follow a published match. The rounds are `a`, `b` and so on, and the account "ann"
// acts for every doctor and hospital.
import json
import tasks
import server/scenarios { becomes_true, kill, start }
import ../ledger { Step }
import ../main { with_server }
import ./helpers { doctor, expect_conflict, hospital, open_match, placements_in, TestMatch }

with scenarios

// An open match in which only Ann will be placed, at Royal.
fn set_up_first_round() -> TestMatch {
  a = open_match(["ann"], "a")
  a.plan([
    :put_region("city", 2),
    :put_region("rural", none),
    hospital("royal", "city", 1, "ann"),
    hospital("park", "city", 2, "ann"),
    hospital("hill", "rural", 3, "ann"),
  ])
  for id in ["ann", "bo", "cy", "di", "ed", "d9"] { a.plan([doctor(id, "ann")]) }
  for id in ["ann", "bo", "cy"] { a.send("ann", [:rank_hospitals(id, ["royal"])]) }
  a.send("ann", [
    :name_partner("di", "ed"),
    :name_partner("ed", "di"),
    :rank_pairs("di", [["royal", "royal"]]),
    :name_partner("bo", "cy"),
    :rank_doctors("royal", ["ann", "bo", "cy", "di", "ed"]),
  ])
  a.plan([:remove_doctor("d9")])
  a
}

// That match once it's published, and the open round that follows it.
fn set_up_two_rounds() -> (TestMatch, TestMatch) {
  a = set_up_first_round()
  expect a.publish().json_at("placements") == `[{"doctor":"ann","hospital":"royal"}]`
  b = a.next_round("b")
  (a, b)
}

// Each doctor on a round's roll, with a + before their partner.
fn doctors_in(round: TestMatch) -> Text {
  roll = json.parse(round.get("planner", "roll").body)
  var words = List<Text>()
  for line in roll.at("doctors").items() {
    id = line.at("id").text()
    words.push(if line.at("partner").opt_text() is some(partner) { "{id}+{partner}" } else { id })
  }

  words.join(" ")
}

// ## Opening one

test "a later round says which it follows, wherever it has a stage" {
  with_server(() => {
    a = set_up_first_round()
    expect a.close().body == `{"stage":"closed"}`
    a.wait_for_result()

    opened = a.ask_for_next_round("b")
    expect opened.status() == 201
    expect opened.body == `{"id":"b","name":"Later","stage":"open","follows":"a"}`
    expect a.clients["ann"].get("/matches").json_at("matches")
      == `[{"id":"a","name":"First postings","stage":"published"},` + opened.body + "]"
    expect a.other("b").close().body == `{"stage":"closed","follows":"a"}`
  })
}

test "a later round begins with the same regions and hospitals, but not their rankings" {
  with_server(() => {
    (a, b) = set_up_two_rounds()
    listing = b.get("ann", "hospitals")
    expect listing.json_at("regions")
      == `[{"id":"city","cap":2,"filled":1},{"id":"rural","cap":null,"filled":0}]`
    expect listing.json_at("hospitals")
      == `[{"id":"hill","name":"General","region":"rural","capacity":3,"filled":0},`
        + `{"id":"park","name":"General","region":"city","capacity":2,"filled":0},`
        + `{"id":"royal","name":"General","region":"city","capacity":1,"filled":1}]`
    expect listing.body.replace(`,"filled":0`, "").replace(`,"filled":1`, "")
      == a.get("planner", "hospitals").body
    expect not b.get("planner", "roll").contains(`"has_ranking":true`)
    expect b.get("ann", "hospitals/royal/ranking").status() == 404
  })
}

test "the unplaced go on to the next round, where couples last and other namings lapse" {
  with_server(() => {
    (a, b) = set_up_two_rounds()
    expect doctors_in(b) == "bo cy di+ed ed+di"
    expect b.get("planner", "roll").json_at("doctors.0")
      == `{"id":"bo","name":"Dr bo","account":"ann","has_ranking":false}`
    expect b.get("ann", "doctors/bo/ranking").status() == 404
    expect b.get("ann", "doctors/di/joint-ranking").status() == 404

    b.send("ann", [:name_partner("cy", "bo"), :drop_partner("di")])
    expect doctors_in(b) == "bo cy di ed"
    expect doctors_in(a) == "ann bo cy di+ed ed+di"
  })
}

test "only a planner opens a next round, only after a result, and only once" {
  with_server(() => {
    a = set_up_first_round()
    expect_conflict(a.ask_for_next_round("b"), "no_result")
    a.publish()
    expect a.ask_for_next_round("b", "ann").status() == 403
    expect a.other("nowhere").ask_for_next_round("b").status() == 404
    expect a.ask_for_next_round("Not an id").status() == 400
    expect_conflict(a.ask_for_next_round("a"), "taken")

    ids = ["b", "b2"]
    replies = simulate(only: [], () => tasks.map_index(2, at => a.ask_for_next_round(ids[at])))
    winner = if replies[0].status() == 201 { 0 } else { 1 }
    expect replies[winner].status() == 201
    expect_conflict(replies[1 - winner], "has_next_round")
    expect_conflict(a.ask_for_next_round(ids[winner]), "taken")
    expect a.clients["planner"].get("/matches").int_at("matches.size") == 2
  })
}

test "whatever fails, a round opens whole or can be opened again" {
  with_server(() => {
    a = set_up_first_round()
    a.publish()
    reply = simulate(() => a.ask_for_next_round("b"))
    b = a.other("b")
    if reply.end is not :status(201) and b.get("planner", "roll").status() == 404 {
      expect becomes_true(20m, () => a.ask_for_next_round("b").status() == 201)
    }

    expect doctors_in(b) == "bo cy di+ed ed+di"
    expect b.get("planner", "hospitals").int_at("hospitals.size") == 3
  })
}

// ## Its entries

test "a later round's totals can't go below what's filled, nor a filled hospital go" {
  with_server(() => {
    (a, b) = set_up_two_rounds()
    listed = b.get("planner", "hospitals").body
    refused: List<Step> = [
      :put_region("city", 0),
      hospital("royal", "city", 0, "ann"),
      hospital("royal", "rural", 1, "ann"),
      :remove_hospital("royal"),
    ]
    for step in refused {
      expect_conflict(b.reply_to("planner", step), "already_filled")
    }

    expect_conflict(b.reply_to("planner", :remove_region("city")), "in_use")
    expect b.reply_to("planner", hospital("royal", "moon", 0, "ann")).status() == 400
    expect b.reply_to("planner", hospital("royal", "city", 0, "nobody", "R")).status() == 400
    expect b.get("planner", "hospitals").body == listed

    b.plan([:put_region("city", 1), hospital("royal", "city", 1, "planner", "New")])
    b.plan([hospital("park", "rural", 0, "ann"), :remove_hospital("hill")])
    expect a.get("planner", "hospitals").int_at("regions.0.cap") == 2
  })
}

test "a placed doctor's id is refused in every later round, even if it was once removed" {
  with_server(() => {
    var round = set_up_first_round()
    round.plan([:remove_doctor("ann"), doctor("ann")])
    round.send("ann", [:rank_hospitals("ann", ["royal"])])
    for id in ["b", "c"] {
      round.publish()
      round = round.next_round(id)
      for entry in [doctor("ann"), :put_doctor("ann", "ann", "Another")] {
        expect_conflict(round.reply_to("planner", entry), "already_placed")
      }

      expect round.reply_to("planner", doctor("ann", "nobody")).text_at("field") == "account"
      expect doctors_in(round) == "bo cy di+ed ed+di"
    }
  })
}

test "an id comes back only as it was when last removed, in whichever round" {
  (as_first, as_renamed, removal): (Step, Step, Step) = if each(false, true) {
    (doctor("cy", "ann"), :put_doctor("cy", "ann", "New"), :remove_doctor("cy"))
  } else {
    (
      hospital("hill", "rural", 3, "ann"),
      hospital("hill", "rural", 3, "ann", "New"),
      :remove_hospital("hill"),
    )
  }

  with_server(() => {
    a = set_up_first_round()
    a.plan([removal])
    a.publish()

    b = a.next_round("b")
    expect_conflict(b.reply_to("planner", as_renamed), "id_used")
    b.plan([as_first, as_renamed])
    b.publish()

    // It's carried over under its new name, whatever it was removed as.
    c = b.next_round("c")
    c.plan([removal])
    c.publish()

    d = c.next_round("d")
    expect_conflict(d.reply_to("planner", as_first), "id_used")
    d.plan([as_renamed])
  })
}

// ## Its result

// Bo and Cy each rank Royal, Park and Hill, and Di and Ed list only both at Hill.
fn seal_afresh(round: TestMatch) {
  for id in ["bo", "cy"] {
    round.send("ann", [:rank_hospitals(id, ["royal", "park", "hill"])])
  }

  round.send("ann", [:rank_pairs("di", [["hill", "hill"]])])
  for id in ["royal", "park", "hill"] {
    round.send("ann", [:rank_doctors(id, ["bo", "cy", "di", "ed"])])
  }
}

test "a later round fills what's left, and its report counts the earlier ones" {
  with_server(() => {
    a = set_up_first_round()
    first = a.publish()
    b = a.next_round("b")
    seal_afresh(b)
    report = b.publish()
    expect placements_in(report) == "bo:park cy:hill di:hill ed:hill"
    expect report.json_at("stable") == "true"
    expect report.json_at("vacancies") == `[{"hospital":"park","region":"city","posts":1}]`
    expect report.json_at("regions")
      == `[{"id":"city","cap":2,"placed":2},{"id":"rural","cap":null,"placed":3}]`
    expect report.json_at("earlier") == `[{"doctor":"ann","hospital":"royal","match":"a"}]`
    expect b.get("ann", "hospitals/royal/postings").body == `{"doctors":[],"earlier":["ann"]}`
    expect b.get("ann", "hospitals/park/postings").body == `{"doctors":["bo"],"earlier":[]}`

    expect a.get("planner", "result").body == first.body and not first.contains("earlier")
    expect a.get("ann", "doctors/bo/posting").body == `{"hospital":null}`
    expect b.get("ann", "doctors/bo/posting").body == `{"hospital":"park"}`
  })
}

test "a third round places a couple once a hospital has more posts" {
  with_server(() => {
    (_, b) = set_up_two_rounds()
    b.plan([:put_region("city", 1)])
    seal_afresh(b)
    second = b.publish()
    expect placements_in(second) == "bo:hill cy:hill"
    expect second.json_at("unplaced") == `["di","ed"]` and second.json_at("stable") == "true"

    expect b.ask_for_next_round("c").text_at("follows") == "b"
    c = b.other("c")
    expect doctors_in(c) == "di+ed ed+di"
    listing = c.get("planner", "hospitals")  // Hill, Park and Royal
    expect List.filled_by(3, at => listing.int_at("hospitals.{at}.filled")) == [2, 0, 1]
    for _ in 0..2 {
      for id in ["ann", "bo"] {
        expect_conflict(c.reply_to("planner", doctor(id, "ann")), "already_placed")
      }

      kill()
      start([])
    }

    expect_conflict(c.reply_to("planner", :put_doctor("d9", "ann", "Another")), "id_used")
    c.plan([doctor("d9", "ann"), doctor("flo", "ann"), hospital("hill", "rural", 4, "ann")])
    c.send("ann", [:rank_pairs("di", [["hill", "hill"]]), :rank_doctors("hill", ["di", "ed"])])
    third = c.publish()
    expect placements_in(third) == "di:hill ed:hill" and third.json_at("unplaced") == `["d9","flo"]`
    expect third.json_at("vacancies") == `[{"hospital":"park","region":"city","posts":2}]`
    expect third.json_at("earlier")
      == `[{"doctor":"ann","hospital":"royal","match":"a"},`
        + `{"doctor":"bo","hospital":"hill","match":"b"},`
        + `{"doctor":"cy","hospital":"hill","match":"b"}]`
  })
}

test "an earlier doctor can't be replaced, and counts when a complaint's ground is judged" {
  with_server(() => {
    (_, b) = set_up_two_rounds()
    b.plan([hospital("royal", "city", 2, "ann")])
    b.send("ann", [
      :rank_hospitals("bo", ["royal", "park"]),
      :rank_hospitals("cy", ["park", "royal"]),
      :rank_doctors("royal", ["cy", "bo"]),
      :rank_doctors("park", ["bo", "cy"]),
    ])
    report = b.publish()
    expect (placements_in(report), report.json_at("complaints")) is (
      "bo:park",
      `[{"wanted":[{"doctor":"bo","hospital":"royal"}],"ground":"move_within_region"}]`,
    )
      | (
        "cy:royal",
        `[{"wanted":[{"doctor":"cy","hospital":"park"}],"ground":"move_within_region"}]`,
      )
  })
}
