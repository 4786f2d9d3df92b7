// These tests run the real server on a simulated network, disk and clock.
import json
import tasks
import server/access_test { Customer }
import server/request_search
import server/scenarios {
  Reply, TestClient, anonymous, as_user, becomes_true, kill, power_loss, start, wait,
}
import server/two_worlds
import /test/support/referee
import ./ledger { Ledger, Step }

pub fn with_server(scenario: fn()) {
  scenarios.run(
    main,
    settings: ["PLANNER_NAME=planner", "PLANNER_PASSWORD=planner password"],
    scenario,
  )
}

// The match is 2027, and has no entries.
pub fn with_open_match(scenario: fn()) {
  with_server(() => {
    _ = open_match(log_in("planner"))
    scenario()
  })
}

fn sign_up(name: Str) -> TestClient {
  as_user(name).with_login(anonymous().post("/join", "name={name}&password={name}+password", :form))
}

fn log_in(name: Str) -> TestClient {
  as_user(name)
    .with_login(anonymous().post("/login", "name={name}&password={name}+password", :form))
}

fn open_match(client: TestClient, id: Str = "2027") -> Reply {
  client.post("/matches", json.object().put("id", id).put("name", "First postings").finish())
}

fn hospital_entry(region: Str, capacity: Int, account: Str, name: Str = "General") -> Text {
  json.object()
    .put("name", name)
    .put("region", region)
    .put("capacity", capacity)
    .put("account", account)
    .finish()
}

// Puts something in the match 2027, and expects that to work.
fn put(client: TestClient, path: Str, body: Str) {
  expect client.put("/matches/2027/{path}", body).status() == 204
}

// Signs up an account, and enrolls it as the doctor with the same code.
fn enroll(planner: TestClient, name: Str) -> TestClient {
  client = sign_up(name)
  put(planner, "doctors/{name}", doctor_entry("Dr {name}", name))
  client
}

fn doctor_entry(name: Str, account: Str) -> Text {
  json.object().put("name", name).put("account", account).finish()
}

// The body of a ranking, from words with the most wanted first.
fn ranking(field: Str, words: Str) -> Text {
  json.object().put(field, words.words().map(word => copy word)).finish()
}

// A pair is written as "royal+hill", with the caller's own hospital first.
fn joint_ranking(words: Str) -> Text {
  pairs = words.words().map(word => `{"own":"` + word.replace("+", `","partner":"`) + `"}`)
  `{"pairs":[` + pairs.join(",") + `]}`
}

fn name_partner(client: TestClient, partner: Str) {
  put(client, "doctors/{client.name}/partner", json.object().put("partner", partner).finish())
}

data Cast {
  planner: TestClient,
  officer: TestClient,
  ann: TestClient,
  bo: TestClient,
  cy: TestClient,
}

// An open match with three doctors. Two city hospitals share a cap of 2, and one is rural.
fn set_up_match() -> Cast {
  (planner, officer) = (log_in("planner"), sign_up("officer"))
  _ = open_match(planner)
  put(planner, "regions/city", `{"cap":2}`)
  put(planner, "regions/rural", `{"cap":null}`)
  put(planner, "hospitals/royal", hospital_entry("city", 1, "officer"))
  put(planner, "hospitals/mercy", hospital_entry("city", 2, "officer"))
  put(planner, "hospitals/hill", hospital_entry("rural", 1, "officer"))
  Cast {
    ann: enroll(planner, "ann"),
    bo: enroll(planner, "bo"),
    cy: enroll(planner, "cy"),
    planner,
    officer,
  }
}

// ## Rankings

test "no hospital or other doctor can tell that Ann has ranked, or what" with scenarios {
  set_time_limit(5m)
  two_worlds.run(with_server, worlds => {
    Cast { officer, ann, bo, .. } = set_up_match()
    _ = worlds.secretly(
      owner: ann,
      outsiders: [officer, bo],
      () => ann.put("/matches/2027/doctors/ann/ranking", ranking("hospitals", "royal")),
    )
    for outsider in [officer, bo] {
      _ = outsider.put(anns_pairs, joint_ranking("royal+hill"))
      ask_to_keep(outsider, [
        "hospitals/royal/ranking", "doctors/ann/ranking", "doctors/ann/joint-ranking",
      ])
    }
  })
}

fn ask_to_keep(client: TestClient, paths: [Str]) {
  for path in paths { _ = client.post("/matches/2027/{path}/keep", "") }
}

// ## Couples

const anns_pairs = "/matches/2027/doctors/ann/joint-ranking"
const bos_pairs = "/matches/2027/doctors/bo/joint-ranking"

// ## Closing

// Cy displaces Ann from Royal, and the city's cap then rules out the couple's second pair, though
// Mercy has two posts. So they get their third, and Bo's own ranking is ignored.
fn set_up_rankings() -> Cast {
  cast = set_up_match()
  put(cast.officer, "hospitals/royal/ranking", ranking("doctors", "cy ann"))
  put(cast.officer, "hospitals/mercy/ranking", ranking("doctors", "bo ann"))
  put(cast.officer, "hospitals/hill/ranking", ranking("doctors", "ann bo cy"))
  put(cast.cy, "doctors/cy/ranking", ranking("hospitals", "royal hill"))
  put(cast.bo, "doctors/bo/ranking", ranking("hospitals", "mercy"))
  name_partner(cast.ann, "bo")
  name_partner(cast.bo, "ann")
  put(cast.bo, "doctors/bo/joint-ranking", joint_ranking("hill+royal mercy+mercy hill+mercy"))
  cast
}

fn close(planner: TestClient) -> Reply { planner.post("/matches/2027/close", "") }

fn wait_for_result(planner: TestClient) {
  expect becomes_true(20m, () => planner.get("/matches").text_at("matches.0.stage") == "published")
}

// Where Ann, Bo and Cy are each told that they're going.
fn Cast.postings(self) -> Text {
  [@ann, @bo, @cy]
    .map(doctor => doctor.get("/matches/2027/doctors/{doctor.name}/posting").json_at("hospital"))
    .join(" ")
}

// ## Later rounds

// The account "ann" acts for every doctor and hospital.
data Rounds { planner: TestClient, ann: TestClient }

// Sends steps that should all be accepted.
fn Rounds.send(self, match_id: Str, steps: [Step]) {
  for step in steps { expect @reply_to(match_id, step).status() == 204 }
}

fn Rounds.reply_to(self, match_id: Str, step: Step) -> Reply {
  send(if step.is_planning() { @planner } else { @ann }, "/matches/{match_id}", step)
}

fn Rounds.get(self, path: Str) -> Reply { @planner.get("/matches/{path}") }

fn Rounds.publish(self, match_id: Str) -> Reply {
  expect @planner.post("/matches/{match_id}/close", "").status() == 202
  expect becomes_true(20m, () => @get("{match_id}/result").status() == 200)
  @get("{match_id}/result")
}

fn next_round(client: TestClient, previous: Str, id: Str) -> Reply {
  body = json.object().put("id", id).put("name", "Later").finish()
  client.post("/matches/{previous}/next-round", body)
}

fn Rounds.move_on(self, previous: Str, id: Str) {
  _ = @publish(previous)
  expect next_round(@planner, previous, id).status() == 201
}

fn placements_in(report: Reply) -> Text {
  placements = json.decode<referee.Report>(report.body).placements
  placements.map(it => "{it.doctor}:{it.hospital}").join(" ")
}

// ## Keeping a ranking

// Each doctor and hospital has an account with the same name as its id.
data Year { clients: Map<Text, TestClient> }

fn Year.planner(self) -> TestClient { @clients["planner"] }

// Sends steps that should all be accepted.
fn Year.send(self, match_id: Str, steps: [Step]) {
  for step in steps {
    sender: Text = match step {
      :rank_doctors(id, _) | :rank_hospitals(id, _) | :rank_pairs(id, _) => id
      :name_partner(id, _) | :drop_partner(id) => id
      else => "planner"
    }

    expect send(@clients[sender], "/matches/{match_id}", step).status() == 204
  }
}

fn Year.publish(self, match_id: Str) -> Reply {
  Rounds { planner: @planner(), ann: @clients["ann"] }.publish(match_id)
}

fn Year.move_on(self, previous: Str, id: Str) -> Reply {
  report = @publish(previous)
  expect next_round(@planner(), previous, id).status() == 201
  report
}

// `path` is that of a ranking, from its match's id on.
fn Year.keep(self, account: Str, path: Str) -> Reply {
  @clients[account].post("/matches/{path}/keep", "")
}

fn Year.get(self, account: Str, path: Str) -> Reply { @clients[account].get("/matches/{path}") }

fn own_hospital(id: Str, capacity: Int) -> Step { :put_hospital(id, "all", capacity, id, id) }
fn own_doctor(id: Str) -> Step { :put_doctor(id, id, id) }

// The open match `a`, in which only Ann will be placed, at Royal. Flo has only an account.
fn set_up_year() -> Year {
  var clients =
    Map.of("royal park hill ann bo cy di ed flo".words().list(), name => (copy name, sign_up(name)))
  clients["planner"] = log_in("planner")
  year = Year { clients }
  _ = open_match(year.planner(), "a")
  year.send("a", [:put_region("all", none)])
  year.send("a", [own_hospital("royal", 1), own_hospital("park", 2), own_hospital("hill", 2)])
  for id in ["ann", "bo", "cy", "di", "ed"] { year.send("a", [own_doctor(id)]) }
  year.send("a", [
    :rank_doctors("royal", ["ann", "cy", "bo", "di", "ed"]),
    :rank_doctors("hill", ["ann"]),
    :rank_hospitals("ann", ["royal"]),
    :rank_hospitals("cy", ["royal"]),
    :rank_hospitals("bo", ["royal", "park", "hill"]),
    :name_partner("di", "ed"),
    :name_partner("ed", "di"),
    :rank_pairs("di", [["royal", "park"], ["hill", "royal"], ["hill", "hill"]]),
  ])
  year
}

const royals_ranking = "b/hospitals/royal/ranking"
const bos_ranking = "b/doctors/bo/ranking"
const dis_pairs = "b/doctors/di/joint-ranking"
const eds_pairs = "b/doctors/ed/joint-ranking"

// ## Results against all that was sent

// A step's path within its match, and the body to PUT there. One with no body is a DELETE, unless
// it keeps the ranking at that path.
fn request_for(step: Step) -> (Text, Text?) {
  match step {
    :put_region(id, cap) => ("regions/{id}", json.object().put("cap", cap).finish())
    :put_hospital(id, region, capacity, account, name) =>
      ("hospitals/{id}", hospital_entry(region, capacity, account, name))
    :put_doctor(id, account, name) => ("doctors/{id}", doctor_entry(name, account))
    :remove_region(id) => ("regions/{id}", none)
    :remove_hospital(id) => ("hospitals/{id}", none)
    :remove_doctor(id) => ("doctors/{id}", none)
    :rank_doctors(id, codes) => ("hospitals/{id}/ranking", ranking("doctors", codes.join(" ")))
    :rank_hospitals(id, codes) => ("doctors/{id}/ranking", ranking("hospitals", codes.join(" ")))
    :rank_pairs(id, pairs) =>
      ("doctors/{id}/joint-ranking", joint_ranking(pairs.map(pair => pair.join("+")).join(" ")))
    :name_partner(id, partner) =>
      ("doctors/{id}/partner", json.object().put("partner", partner).finish())
    :drop_partner(id) => ("doctors/{id}/partner", none)
    :keep_doctors(id) => ("hospitals/{id}/ranking", none)
    :keep_hospitals(id) => ("doctors/{id}/ranking", none)
    :keep_pairs(id) => ("doctors/{id}/joint-ranking", none)
  }
}

fn send(client: TestClient, url: Str, step: Step) -> Reply {
  (path, body) = request_for(step)
  if step.is_keeping() { return client.post("{url}/{path}/keep", "") }
  client.put("{url}/{path}", body else return client.delete("{url}/{path}"))
}

// ## Secrets

type Sealer = hospital | single | couple

// The secret is which of two rankings was sealed. Both lead to the same placements, so that even
// the result mustn't tell them apart. Only the second names the entries that are then removed.
fn seal_in_secret(edit worlds: two_worlds.Worlds, sealer: Sealer) -> Cast {
  cast = set_up_rankings()
  Cast { planner, officer, ann, bo, cy } = cast
  put(planner, "regions/isles", `{"cap":1}`)
  put(planner, "hospitals/annex", hospital_entry("isles", 1, "ann"))
  put(planner, "doctors/di", doctor_entry("Dr di", "ann"))

  (owner, outsiders, path) = match sealer {
    :hospital => (officer, [planner, ann], "hospitals/mercy/ranking")
    :single => (cy, [planner, officer], "doctors/cy/ranking")
    :couple => (bo, [planner, cy], "doctors/bo/joint-ranking")
  }

  (first, second) = match sealer {
    :hospital => (ranking("doctors", "bo ann"), ranking("doctors", "di cy ann bo"))
    :single => (ranking("hospitals", "royal"), ranking("hospitals", "annex mercy royal hill"))
    :couple => (joint_ranking("hill+mercy"), joint_ranking("annex+hill hill+royal hill+mercy"))
  }

  url = "/matches/2027/{path}"
  reply = worlds.secretly_either(
    owner,
    outsiders,
    () => owner.put(url, first),
    () => owner.put(url, second),
  )
  expect reply.status() == 204

  for outsider in outsiders {
    ask_to_keep(outsider, [
      "hospitals/mercy/ranking", "doctors/cy/ranking", "doctors/bo/joint-ranking",
    ])
  }

  for entry in ["doctors/di", "hospitals/annex", "regions/isles"] {
    _ = outsiders[1].delete("/matches/2027/{entry}")
    expect planner.delete("/matches/2027/{entry}").status() == 204
  }

  cast
}

test "neither a planner nor anyone else can tell what's in a ranking" with scenarios {
  set_time_limit(5m)
  sealer = each(Sealer.all)
  two_worlds.run(with_server, worlds => { _ = seal_in_secret(edit worlds, sealer) })
}

// A closed match refuses its writes, and the test above tries them all.
const writes: [Str] = [
  "POST /join",
  "POST /login",
  "POST /logout",
  "POST /matches",
  "POST /matches/:match_id/close",
  "POST /matches/:match_id/next-round",
  "POST /matches/:match_id/hospitals/:hospital/ranking/keep",
  "POST /matches/:match_id/doctors/:doctor/ranking/keep",
  "POST /matches/:match_id/doctors/:doctor/joint-ranking/keep",
  "PUT /matches/:match_id/regions/:region",
  "PUT /matches/:match_id/hospitals/:hospital",
  "PUT /matches/:match_id/hospitals/:hospital/ranking",
  "PUT /matches/:match_id/doctors/:doctor",
  "PUT /matches/:match_id/doctors/:doctor/ranking",
  "PUT /matches/:match_id/doctors/:doctor/partner",
  "PUT /matches/:match_id/doctors/:doctor/joint-ranking",
  "DELETE /matches/:match_id/regions/:region",
  "DELETE /matches/:match_id/hospitals/:hospital",
  "DELETE /matches/:match_id/doctors/:doctor",
  "DELETE /matches/:match_id/doctors/:doctor/partner",
]

test "a stable result tells no more about a ranking than its placements do" with scenarios {
  set_time_limit(5m)
  sealer = each(Sealer.all)
  two_worlds.run(with_server, except: writes, worlds => {
    cast = seal_in_secret(edit worlds, sealer)
    _ = close(cast.planner)
    wait_for_result(cast.planner)
    expect cast.postings() == `"mercy" "hill" "royal"`
  })
}

test "a later round tells nothing of an earlier one's rankings, even to an entry's new account"
    with scenarios {
  set_time_limit(5m)
  sealer = each(Sealer.all)
  two_worlds.run(with_server, except: writes, worlds => {
    planner = seal_in_secret(edit worlds, sealer).planner
    _ = close(planner)
    wait_for_result(planner)
    expect next_round(planner, "2027", "b").status() == 201
    taken_over = hospital_entry("city", 2, "planner")
    expect planner.put("/matches/b/hospitals/mercy", taken_over).status() == 204
    expect planner.post("/matches/b/close", "").status() == 202
    expect becomes_true(20m, () => planner.get("/matches/b/result").status() == 200)
  })
}

test "keeping tells nothing of a ranking to others, even to an entry's new account" with scenarios {
  set_time_limit(5m)
  (owner, path, first, second) = match each(Sealer.all) {
    :hospital =>
      ("hill", "hospitals/hill/ranking", ranking("doctors", "ann"), ranking("doctors", "cy ann"))
    :single =>
      ("bo", "doctors/bo/ranking", ranking("hospitals", "royal"), ranking("hospitals", "hill park"))
    :couple => ("di", "doctors/di/joint-ranking", joint_ranking(""), joint_ranking("park+hill"))
  }

  two_worlds.run(with_server, except: writes, worlds => {
    year = set_up_year()
    (sealer, url) = (year.clients[owner], "/matches/a/{path}")
    reply = worlds.secretly_either(
      sealer,
      [year.planner()],
      () => sealer.put(url, first),
      () => sealer.put(url, second),
    )
    expect reply.status() == 204
    expect placements_in(year.move_on("a", "b")) == "ann:royal"
    expect year.keep(owner, "b/{path}").status() == 200

    // The planner takes over Hill, Bo and Ed, and Di agrees to be a couple again.
    year.send("b", [:put_hospital("hill", "all", 2, "planner", "hill")])
    for id in ["bo", "ed"] { year.send("b", [:put_doctor(id, "planner", id)]) }
    year.send("b", [:name_partner("di", "ed")])
    expect send(year.planner(), "/matches/b", :name_partner("ed", "di")).status() == 204
    _ = year.keep("di", dis_pairs)
    for taken in ["b/hospitals/hill/ranking", bos_ranking, eds_pairs] {
      _ = year.keep("planner", taken)
      _ = year.get("planner", taken)
    }
  })
}

// ## Every route

// Gives the customer a posting in an earlier match, so that results and rounds are tried too.
fn publish_earlier_match(planner: TestClient, member: TestClient) {
  (name, url) = (member.name, "/matches/earlier-{member.name}")
  _ = open_match(planner, "earlier-{name}")
  _ = planner.put("{url}/regions/{name}", `{"cap":1}`)
  _ = planner.put("{url}/hospitals/{name}", hospital_entry(name, 1, name))
  _ = planner.put("{url}/doctors/{name}", doctor_entry("Dr {name}", name))
  _ = member.put("{url}/hospitals/{name}/ranking", ranking("doctors", name))
  _ = member.put("{url}/doctors/{name}/ranking", ranking("hospitals", name))

  // This couple is left without posts, and so has rankings to keep.
  (left, also) = ("{name}-left", "{name}-also")
  for id in [left, also] { _ = send(planner, url, :put_doctor(id, name, "Dr {name}")) }
  _ = send(member, url, :rank_hospitals(left, [name]))
  _ = send(member, url, :name_partner(left, also))
  _ = send(member, url, :name_partner(also, left))
  _ = send(member, url, :rank_pairs(left, [[name, name]]))
  expect planner.post("{url}/close", "").status() == 202
  wait(5s)
  expect member.get("{url}/doctors/{name}/posting").text_at("hospital") == name
  expect member.get("{url}/hospitals/{name}/postings").text_at("doctors.0") == name
  expect next_round(planner, "earlier-{name}", "later-{name}").status() == 201
  for path in [
    "hospitals/{name}/ranking",
    "doctors/{left}/ranking",
    "doctors/{left}/joint-ranking",
  ] {
    expect member.post("/matches/later-{name}/{path}/keep", "").status() == 200
  }
}

fn set_up_customer(name: Str) -> Customer {
  planner = log_in("planner")
  (member, spare) = (enroll(planner, name), log_in(name))
  put(planner, "regions/{name}", `{"cap":2}`)
  put(planner, "regions/{name}-spare", `{"cap":1}`)
  expect planner.delete("/matches/2027/regions/{name}-spare").status() == 204
  put(planner, "hospitals/{name}", hospital_entry(name, 2, name))
  put(planner, "hospitals/{name}-annex", hospital_entry(name, 1, name))
  put(member, "hospitals/{name}/ranking", ranking("doctors", name))
  put(member, "doctors/{name}/ranking", ranking("hospitals", "{name} {name}-annex"))

  partner = enroll(planner, "{name}-partner")
  name_partner(member, partner.name)
  name_partner(partner, name)
  put(member, "doctors/{name}/joint-ranking", joint_ranking("{name}+{name}"))
  publish_earlier_match(planner, member)
  Customer {
    people: [member, partner],
    staff: [planner],
    staff_only: [
      "POST /matches", "/matches/:match_id/roll",
      "/matches/:match_id/close", "/matches/:match_id/next-round",
      "/matches/:match_id/result", "/matches/:match_id/doctors/:doctor",
      "/matches/:match_id/regions/:region", "/matches/:match_id/hospitals/:hospital",
    ],
    leavers: [(spare, spare.new_request("POST", "/logout", ""))],
  }
}

test "each route keeps accounts apart" with scenarios {
  set_time_limit(5m)
  exceptions: List<access_test.Exception> = [
    :shared("GET /matches"),
    :shared("GET /matches/:match_id/hospitals"),
    :shared_reply("GET /matches/:match_id/hospitals/:hospital/applicants"),  // every doctor
    :shared_input("PUT /matches/:match_id/doctors/:doctor/partner", "partner"),

    // A ranking may name other customers, but the one in its path has to be the caller's. The items
    // of a list go by the name "".
    :shared_input("PUT /matches/:match_id/doctors/:doctor/ranking", ""),
    :shared_input("PUT /matches/:match_id/doctors/:doctor/joint-ranking", "own"),
    :shared_input("PUT /matches/:match_id/doctors/:doctor/joint-ranking", "partner"),
    :shared_input("PUT /matches/:match_id/hospitals/:hospital/ranking", ""),
  ]
  access_test.run(with_open_match, set_up_customer, exceptions)
}

test "no sequence of requests breaks a rule" (seed: request_search.Seed) with scenarios {
  set_time_limit(5m)
  request_search.run(with_open_match, seed, set_up_customer)
}
