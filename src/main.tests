// These tests run the real server on a simulated network, disk and clock.
import json
import server/access_test { Customer }
import server/request_search
import server/scenarios { Reply, TestClient, anonymous, as_user, kill, start }

fn with_server(scenario: fn()) {
  scenarios.run(
    main,
    settings: ["PLANNER_NAME=planner", "PLANNER_PASSWORD=planner password"],
    scenario,
  )
}

fn sign_up(name: Str) -> TestClient {
  as_user(name).with_login(anonymous().post("/join", "name={name}&password={name}+password", :form))
}

fn log_in(name: Str) -> TestClient {
  as_user(name)
    .with_login(anonymous().post("/login", "name={name}&password={name}+password", :form))
}

fn open_match(client: TestClient, id: Str = "2027") -> Reply {
  client.post("/matches", json.object().put("id", id).put("name", "First postings").finish())
}

test "only a planner opens a match, and it survives a crash" with scenarios {
  with_server(() => {
    (planner, ann) = (log_in("planner"), sign_up("ann"))
    expect open_match(anonymous()).status() == 401
    expect open_match(ann).status() == 403
    expect open_match(planner, "Not a code").status() == 400
    expect open_match(planner).status() == 201
    expect open_match(planner).status() == 409

    kill()
    start([])
    expect ann.get("/matches").json_at("matches")
      == `[{"id":"2027","name":"First postings","stage":"open"}]`
  })
}

fn hospital_entry(region: Str, capacity: Int, account: Str) -> Text {
  json.object()
    .put("name", "General")
    .put("region", region)
    .put("capacity", capacity)
    .put("account", account)
    .finish()
}

// Puts something in the match 2027, and expects that to work.
fn put(client: TestClient, path: Str, body: Str) {
  expect client.put("/matches/2027/{path}", body).status() == 204
}

// ## Setting up

test "a planner enters regions and hospitals, which everyone may see" with scenarios {
  with_server(() => {
    (planner, ann) = (log_in("planner"), sign_up("ann"))
    expect planner.put("/matches/2027/regions/city", `{"cap":2}`).status() == 404
    _ = open_match(planner)
    expect planner.put("/matches/2027/regions/city", `{"cap":-1}`).status() == 400
    put(planner, "regions/city", `{"cap":2}`)
    put(planner, "regions/rural", `{"cap":null}`)

    royal = "/matches/2027/hospitals/royal"
    expect planner.put(royal, hospital_entry("moon", 3, "ann")).text_at("field") == "region"
    expect planner.put(royal, hospital_entry("city", 3, "nobody")).text_at("field") == "account"
    put(planner, "hospitals/royal", hospital_entry("city", 3, "ann"))

    listing = ann.get("/matches/2027/hospitals")
    expect listing.json_at("regions") == `[{"id":"city","cap":2},{"id":"rural","cap":null}]`
    expect listing.json_at("hospitals")
      == `[{"id":"royal","name":"General","region":"city","capacity":3}]`

    expect planner.delete("/matches/2027/regions/city").status() == 409
    expect planner.delete(royal).status() == 204
    expect planner.delete(royal).status() == 404
    expect planner.delete("/matches/2027/regions/city").status() == 204
  })
}

// ## Every route

fn with_open_match(scenario: fn()) {
  with_server(() => {
    _ = open_match(log_in("planner"))
    scenario()
  })
}

fn set_up_customer(name: Str) -> Customer {
  (planner, member, spare) = (log_in("planner"), sign_up(name), log_in(name))
  put(planner, "regions/{name}", `{"cap":2}`)
  put(planner, "hospitals/{name}", hospital_entry(name, 2, name))
  Customer {
    people: [member],
    staff: [planner],
    staff_only: [
      "POST /matches", "/matches/:match_id/regions/:region",
      "/matches/:match_id/hospitals/:hospital",
    ],
    leavers: [(spare, spare.new_request("POST", "/logout", ""))],
  }
}

test "each route keeps accounts apart" with scenarios {
  set_time_limit(5m)
  access_test.run(with_open_match, set_up_customer, [
    :shared("GET /matches"),
    :shared("GET /matches/:match_id/hospitals"),
  ])
}

test "no sequence of requests breaks a rule" (seed: request_search.Seed) with scenarios {
  request_search.run(with_open_match, seed, set_up_customer)
}
