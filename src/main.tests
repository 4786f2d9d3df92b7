// These tests run the real server on a simulated network, disk and clock.
import json
import server/access_test { Customer }
import server/request_search
import server/scenarios { Reply, TestClient, anonymous, as_user, kill, start }

fn with_server(scenario: fn()) {
  scenarios.run(
    main,
    settings: ["PLANNER_NAME=planner", "PLANNER_PASSWORD=planner password"],
    scenario,
  )
}

fn sign_up(name: Str) -> TestClient {
  as_user(name).with_login(anonymous().post("/join", "name={name}&password={name}+password", :form))
}

fn log_in(name: Str) -> TestClient {
  as_user(name)
    .with_login(anonymous().post("/login", "name={name}&password={name}+password", :form))
}

fn open_match(client: TestClient, id: Str = "2027") -> Reply {
  client.post("/matches", json.object().put("id", id).put("name", "First postings").finish())
}

test "only a planner opens a match, and it survives a crash" with scenarios {
  with_server(() => {
    (planner, ann) = (log_in("planner"), sign_up("ann"))
    expect open_match(anonymous()).status() == 401
    expect open_match(ann).status() == 403
    expect open_match(planner, "Not a code").status() == 400
    expect open_match(planner).status() == 201
    expect open_match(planner).status() == 409

    kill()
    start([])
    expect ann.get("/matches").json_at("matches")
      == `[{"id":"2027","name":"First postings","stage":"open"}]`
  })
}

// ## Every route

fn set_up_customer(name: Str) -> Customer {
  (planner, member, spare) = (log_in("planner"), sign_up(name), log_in(name))
  _ = open_match(planner, name)
  Customer {
    people: [member],
    staff: [planner],
    staff_only: ["POST /matches"],
    leavers: [(spare, spare.new_request("POST", "/logout", ""))],
  }
}

test "each route keeps accounts apart" with scenarios {
  set_time_limit(5m)
  access_test.run(with_server, set_up_customer, [:shared("GET /matches")])
}

test "no sequence of requests breaks a rule" (seed: request_search.Seed) with scenarios {
  request_search.run(with_server, seed, set_up_customer)
}
