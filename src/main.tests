// How a scene starts the real server, on a simulated network, disk and clock, and the two tests
// that find every route by themselves. The other scenes are in scenes/, in a file for each subject.
import server/access_test { Customer }
import server/request_search
import server/scenarios { wait }
import ./scenes/helpers { doctor, hospital, log_in, open_match, TestMatch }

pub fn with_server(scene: fn()) {
  scenarios.run(
    main,
    settings: ["PLANNER_NAME=planner", "PLANNER_PASSWORD=planner password"],
    scene,
  )
}

// The match is 2027, and has no entries.
pub fn with_open_match(scene: fn()) {
  with_server(() => {
    _ = open_match([])
    scene()
  })
}

// Gives the customer a posting in an earlier match, so that results and rounds are tried too.
fn publish_earlier_match(current: TestMatch, name: Text) {
  earlier = current.open("earlier-{name}")
  earlier.plan([:put_region(name, 1), hospital(name, name, 1, name), doctor(name)])
  earlier.send(name, [:rank_doctors(name, [name]), :rank_hospitals(name, [name])])

  // This couple is left without posts, and so has rankings to keep.
  (left, also) = ("{name}-left", "{name}-also")
  earlier.plan([doctor(left, name), doctor(also, name)])
  earlier.send(name, [
    :rank_hospitals(left, [name]),
    :name_partner(left, also),
    :name_partner(also, left),
    :rank_pairs(left, [[name, name]]),
  ])

  // This waits without polling. With polls in the set-up, the search gets fewer routes to save.
  expect earlier.close().status() == 202
  wait(5s)
  expect earlier.get(name, "doctors/{name}/posting").text_at("hospital") == name
  expect earlier.get(name, "hospitals/{name}/postings").text_at("doctors.0") == name

  later = earlier.next_round("later-{name}")
  for path in [
    "hospitals/{name}/ranking",
    "doctors/{left}/ranking",
    "doctors/{left}/joint-ranking",
  ] {
    expect later.keep(name, path).status() == 200
  }
}

fn set_up_customer(name: Str) -> Customer {
  (partner, annex) = ("{name}-partner", "{name}-annex")
  round = TestMatch([name, partner])
  spare = log_in(name)
  round.plan([
    doctor(name),
    :put_region(name, 2),
    :put_region("{name}-spare", 1),
    :remove_region("{name}-spare"),
    hospital(name, name, 2, name),
    hospital(annex, name, 1, name),
  ])
  round.send(name, [:rank_doctors(name, [name]), :rank_hospitals(name, [name, annex])])

  round.plan([doctor(partner)])
  round.form_couple(name, partner)
  round.send(name, [:rank_pairs(name, [[name, name]])])
  publish_earlier_match(round, name)
  Customer {
    people: [round.clients[name], round.clients[partner]],
    staff: [round.clients["planner"]],
    staff_only: [
      "POST /matches", "/matches/:match_id/roll",
      "/matches/:match_id/close", "/matches/:match_id/next-round",
      "/matches/:match_id/result", "/matches/:match_id/doctors/:doctor",
      "/matches/:match_id/regions/:region", "/matches/:match_id/hospitals/:hospital",
    ],
    leavers: [(spare, spare.new_request("POST", "/logout", ""))],
  }
}

test "each route keeps accounts apart" with scenarios {
  set_time_limit(5m)
  exceptions: List<access_test.Exception> = [
    :shared("GET /matches"),
    :shared("GET /matches/:match_id/hospitals"),
    :shared_reply("GET /matches/:match_id/hospitals/:hospital/applicants"),  // every doctor
    :shared_input("PUT /matches/:match_id/doctors/:doctor/partner", "partner"),

    // A ranking may name other customers, but the one in its path has to be the caller's. The items
    // of a list go by the name "".
    :shared_input("PUT /matches/:match_id/doctors/:doctor/ranking", ""),
    :shared_input("PUT /matches/:match_id/doctors/:doctor/joint-ranking", "own"),
    :shared_input("PUT /matches/:match_id/doctors/:doctor/joint-ranking", "partner"),
    :shared_input("PUT /matches/:match_id/hospitals/:hospital/ranking", ""),
  ]
  access_test.run(with_open_match, set_up_customer, exceptions)
}

test "no sequence of requests breaks a rule" (seed: request_search.Seed) with scenarios {
  set_time_limit(5m)
  request_search.run(with_open_match, seed, set_up_customer)
}
