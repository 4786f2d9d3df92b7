// What every scene uses to sign in and to drive a match. Accounts go by their names, and the
// planner's is "planner".
import json
import server/scenarios { Reply, TestClient, anonymous, as_user, becomes_true }
import /test/support/referee
import ../ledger { Step }

// ## Accounts

// An account's password is its name and the word "password", unless a test gives another.
pub fn sign_up(name: Str) -> TestClient { signed_in("/join", name, none) }

pub fn log_in(name: Str, password: Str? = none) -> TestClient {
  signed_in("/login", name, password)
}

fn signed_in(path: Str, name: Str, password: Str?) -> TestClient {
  usual = "{name} password"
  form = "name={name.percent_encode()}&password={(password else usual).percent_encode()}"
  reply = anonymous().post(path, form, :form)
  expect reply.status() == 200
  as_user(name).with_login(reply)
}

// Tries to join or log in, for a test that looks at the reply.
pub fn send_login(path: Str, name: Str, password: Str) -> Reply {
  anonymous().post(path, json.object().put("name", name).put("password", password).finish())
}

// ## A match

// A match or a later round on the server, and a client for each account that the scene has.
pub data TestMatch { id: Text, clients: Map<Text, TestClient> }

// Logs the planner in and signs these accounts up, but doesn't open the match.
pub fn TestMatch.new(accounts: [Text], id: Str = "2027") -> TestMatch {
  var clients = Map.of(accounts, name => (name, sign_up(name)))
  clients["planner"] = log_in("planner")
  TestMatch { id, clients }
}

pub fn open_match(accounts: [Text], id: Str = "2027") -> TestMatch { TestMatch(accounts).open(id) }

// Another match or round with the same accounts, whether or not it exists.
pub fn TestMatch.other(self, id: Str) -> TestMatch { TestMatch { id, clients: @clients } }

pub fn TestMatch.open(self, id: Str) -> TestMatch {
  expect ask_to_open(@clients["planner"], id).status() == 201
  @other(id)
}

pub fn ask_to_open(client: TestClient, id: Str) -> Reply {
  client.post("/matches", json.object().put("id", id).put("name", "First postings").finish())
}

// ## Requests, by a path within the match

pub fn TestMatch.url(self, path: Str) -> Text { "/matches/{@id}/{path}" }

pub fn TestMatch.get(self, account: Str, path: Str) -> Reply { @clients[account].get(@url(path)) }

pub fn TestMatch.put(self, account: Str, path: Str, body: Str) -> Reply {
  @clients[account].put(@url(path), body)
}

pub fn TestMatch.keep(self, account: Str, path: Str) -> Reply {
  @clients[account].post(@url("{path}/keep"), "")
}

// ## Requests, as the ledger's steps

pub fn TestMatch.reply_to(self, account: Str, step: Step) -> Reply {
  (path, body) = request_for(step)
  if step.is_keeping() { return @keep(account, path) }
  @put(account, path, body else return @clients[account].delete(@url(path)))
}

// Sends steps that should all be accepted.
pub fn TestMatch.send(self, account: Str, steps: [Step]) {
  for step in steps { expect @reply_to(account, step).status() == 204 }
}

pub fn TestMatch.plan(self, steps: [Step]) { @send("planner", steps) }

// Each of the two has an account with the same name as their id.
pub fn TestMatch.form_couple(self, one: Text, other: Text) {
  @send(one, [:name_partner(one, other)])
  @send(other, [:name_partner(other, one)])
}

pub fn hospital(id: Str, region: Str, capacity: Int, account: Str, name: Str = "General") -> Step {
  :put_hospital(id, region, capacity, account, name)
}

// Unless another is given, the account has the same name as the id.
pub fn doctor(id: Str, account: Str? = none) -> Step { :put_doctor(id, account else id, "Dr {id}") }

// Enters a hospital with one post under the account "ann", and seals its ranking.
pub fn one_post_hospital(id: Str, region: Str, ranks: List<Text>) -> List<Step> {
  [hospital(id, region, 1, "ann"), :rank_doctors(id, ranks)]
}

// A step's path within its match, and the body to PUT there. One with no body is a DELETE, unless
// it keeps the ranking at that path.
pub fn request_for(step: Step) -> (Text, Text?) {
  match step {
    :put_region(id, cap) => ("regions/{id}", json.object().put("cap", cap).finish())
    :put_hospital(id, region, capacity, account, name) => {
      entry = json.object().put("name", name).put("region", region).put("capacity", capacity)
      ("hospitals/{id}", entry.put("account", account).finish())
    }
    :put_doctor(id, account, name) =>
      ("doctors/{id}", json.object().put("name", name).put("account", account).finish())
    :remove_region(id) => ("regions/{id}", none)
    :remove_hospital(id) => ("hospitals/{id}", none)
    :remove_doctor(id) => ("doctors/{id}", none)
    :rank_doctors(id, ids) => ("hospitals/{id}/ranking", ranking("doctors", ids.join(" ")))
    :rank_hospitals(id, ids) => ("doctors/{id}/ranking", ranking("hospitals", ids.join(" ")))
    :rank_pairs(id, pairs) =>
      ("doctors/{id}/joint-ranking", joint_ranking(pairs.map(pair => pair.join("+")).join(" ")))
    :name_partner(id, partner) =>
      ("doctors/{id}/partner", json.object().put("partner", partner).finish())
    :drop_partner(id) => ("doctors/{id}/partner", none)
    :keep_for_hospital(id) => ("hospitals/{id}/ranking", none)
    :keep_for_doctor(id) => ("doctors/{id}/ranking", none)
    :keep_for_couple(id) => ("doctors/{id}/joint-ranking", none)
  }
}

// The body of a ranking, from words with the most wanted first.
pub fn ranking(field: Str, words: Str) -> Text {
  json.object().put(field, words.words().map(word => copy word)).finish()
}

// A pair is written as "royal+hill", with the caller's own hospital first.
pub fn joint_ranking(words: Str) -> Text {
  pairs = words.words().map(word => `{"own":"` + word.replace("+", `","partner":"`) + `"}`)
  `{"pairs":[` + pairs.join(",") + `]}`
}

pub fn expect_invalid(reply: Reply, field: Str) {
  expect reply.status() == 400 and reply.text_at("field") == field
}

pub fn expect_conflict(reply: Reply, code: Str) {
  expect reply.status() == 409 and reply.text_at("error") == code
}

// ## Closing, and the next round

pub fn TestMatch.close(self, account: Str = "planner") -> Reply {
  @clients[account].post(@url("close"), "")
}

// Returns the planners' report.
pub fn TestMatch.wait_for_result(self) -> ignorable Reply {
  expect becomes_true(20m, () => @stage() == "published")
  report = @get("planner", "result")
  expect report.status() == 200
  report
}

pub fn TestMatch.stage(self) -> Text {
  listing = json.parse(@clients["planner"].get("/matches").body)
  for listed in listing.at("matches").items() {
    if listed.at("id").text() == @id { return listed.at("stage").text() }
  }

  panic("the match isn't listed")
}

pub fn TestMatch.publish(self) -> ignorable Reply {
  expect @close().status() == 202
  @wait_for_result()
}

// A report's placements, as in "ann:royal bo:royal".
pub fn placements_in(report: Reply) -> Text {
  placements = json.decode<referee.Report>(report.body).placements
  placements.map(it => "{it.doctor}:{it.hospital}").join(" ")
}

pub fn TestMatch.ask_for_next_round(self, id: Str, account: Str = "planner") -> Reply {
  body = json.object().put("id", id).put("name", "Later").finish()
  @clients[account].post(@url("next-round"), body)
}

pub fn TestMatch.next_round(self, id: Str) -> TestMatch {
  expect @ask_for_next_round(id).status() == 201
  @other(id)
}
