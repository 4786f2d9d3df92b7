// Runs the built server, and drives a match on it. It needs PROGRAM, PORT and URL, and an empty
// folder. A request that isn't accepted fails the script.
import exec
import json { Json }
import settings
import tasks
import web
import ./referee { Report }

// One account acts for everyone, since sign-ups from one address are limited.
const account = "ministry"
const password = "a long password"

// `memory` is its limit, as STET_MEMORY takes it.
pub fn start(memory: Str) -> exec.Child {
  program = settings.program("PROGRAM") else panic("PROGRAM isn't set")
  options = exec.Start {
    output: :pipe,
    env: [
      exec.Variable { name: "PLANNER_NAME", value: account },
      exec.Variable { name: "PLANNER_PASSWORD", value: password },
      exec.Variable { name: "STET_MEMORY", value: memory },
    ],
    overrides: exec.any_environment(),
  }

  :started(process) = exec.start(program, options) else panic("the server didn't start")
  if Exec.stream(process, :output)?.next() is none { panic("the server didn't start") }
  process
}

pub fn kill(process: exec.Child) { _ = exec.stop(process, :kill, 0s) }

pub fn stop(process: exec.Child) {
  if exec.stop(process, :term, 30s) is not :exited(0) { panic("the server didn't stop cleanly") }
}

data Session is Json { token: Text }

pub fn log_in() -> web.Client {
  url = settings.url("URL") else panic("URL isn't set")
  var api = web.Client { site: web.site(url) }
  login = json.object().put("name", account).put("password", password).finish()
  api.auth = web.bearer_from_secret(api.post_json<Session>("/login", login).token, url)
  api
}

// ## Opening a match

// A match or a later round, with a client that's logged in.
pub data Match { api: read web.Client, id: Text }

pub fn open_match(api: web.Client, id: Str) -> Match {
  _ = api.post("/matches", :json(opening(id)))
  Match { api, id }
}

pub fn Match.open_next_round(self, id: Str) -> Match {
  _ = @api.post("/matches/{@id}/next-round", :json(opening(id)))
  Match { api: @api, id }
}

fn opening(id: Str) -> Text { json.object().put("id", id).put("name", "Postings").finish() }

// ## Its entries

fn Match.put(self, path: Url, body: Str) {
  _ = @api.request(path, web.Request { method: "PUT", body: :bytes("application/json", body) })
}

pub fn Match.put_region(self, id: Str, cap: Int?) {
  @put("/matches/{@id}/regions/{id}", json.object().put("cap", cap).finish())
}

pub fn Match.put_hospital(self, id: Str, name: Str, region: Str, capacity: Int) {
  entry = json.object().put("name", name).put("region", region).put("capacity", capacity)
  @put("/matches/{@id}/hospitals/{id}", entry.put("account", account).finish())
}

// They all get the same name.
pub fn Match.put_doctors(self, ids: [Text], name: Str) {
  entry = json.object().put("name", name).put("account", account).finish()
  tasks.each_index(ids.size, max_tasks: 32, at => @put("/matches/{@id}/doctors/{ids[at]}", entry))
}

pub fn Match.form_couple(self, one: Str, other: Str) {
  for (doctor, partner) in [(one, other), (other, one)] {
    naming = json.object().put("partner", partner).finish()
    @put("/matches/{@id}/doctors/{doctor}/partner", naming)
  }
}

// ## Its rankings

// A ranking's body, and the three parts of its path within a match.
pub data Ranking { kind: Text, id: Text, page: Text, body: Text }

pub fn hospital_ranking(id: Str, doctors: [Text]) -> Ranking {
  body = json.object().put("doctors", doctors).finish()
  Ranking { kind: "hospitals", id, page: "ranking", body }
}

pub fn doctor_ranking(id: Str, hospitals: [Text]) -> Ranking {
  body = json.object().put("hospitals", hospitals).finish()
  Ranking { kind: "doctors", id, page: "ranking", body }
}

pub data Pair is Json { own: Text, partner: Text }

pub fn joint_ranking(id: Str, pairs: [Pair]) -> Ranking {
  body = json.object().put("pairs", pairs).finish()
  Ranking { kind: "doctors", id, page: "joint-ranking", body }
}

pub fn Match.seal(self, ranking: Ranking) {
  @put("/matches/{@id}/{ranking.kind}/{ranking.id}/{ranking.page}", ranking.body)
}

// ## Its result

pub fn Match.close(self) { _ = @api.post("/matches/{@id}/close", :empty) }

pub fn Match.wait_for_result(self, time_limit: Duration) -> Report {
  deadline = Clock.monotonic() + time_limit
  while @api.send("/matches/{@id}/result", web.Request {}).status() == some(409) {
    if Clock.monotonic() > deadline { panic("no result came") }
    _ = tasks.sleep(200ms)
  }

  @api.get_json<Report>("/matches/{@id}/result")
}

pub fn Match.publish(self) -> ignorable Report {
  @close()
  @wait_for_result(2m)
}
