// Runs a country's match through the built server, kills it just after closing, and checks the
// result against the rankings that were sent. It needs PROGRAM, PORT and URL, and an empty folder.
import client
import exec
import json { Json }
import random
import settings
import tasks
import web
import ./referee { Applicant, Entries, Report }

pub data Scale {
  doctors: Size,
  regions: Size,
  couple_every: Size = 50,  // A couple begins at each multiple of this, so 2 puts everyone in one.
  hospitals_listed: Size,
  pairs_listed: Size,
  ranks_everyone: Bool,
  memory: Text,  // The server's limit, as STET_MEMORY takes it.
}

fn Scale.hospitals(self) -> Size { @doctors / 10 }

// A third of the regions are capped, at 9 doctors for every 12 posts.
fn Scale.cap(self, region: Int) -> Int? {
  if region % 3 == 0 { @hospitals() / @regions * 9 } else { none }
}

// Every code here is a number, and the hospitals are dealt to the regions in turn. `listed_by` has
// the doctors who asked for each hospital.
pub data Country {
  doctors: Size,
  caps: List<Int?>,
  capacity: Int,
  applicants: List<Applicant>,
  listed_by: List<Set<Int>>,
  rankings: List<List<Int>>,
}

pub fn invent_country(scale: Scale) -> Country {
  var rng = random.new(2027), applicants = List<Applicant>(), next = 0
  var listed_by = List.filled(scale.hospitals(), Set<Int>())
  while next < scale.doctors {
    is_couple = next % scale.couple_every == 0
    doctors: List<Int> = if is_couple { [next, next + 1] } else { [next] }
    var choices = Set<List<Text>>()
    while choices.size < if is_couple { scale.pairs_listed } else { scale.hospitals_listed } {
      // Hospitals with low numbers are the popular ones.
      choice = doctors.map(_ => min(rng.below(scale.hospitals()), rng.below(scale.hospitals())))
      for at, hospital in choice { listed_by[hospital].add(doctors[at]) }
      choices.add(codes(choice))
    }

    applicants.push(Applicant { doctors: codes(doctors), choices: choices.keys() })
    next += doctors.size
  }

  var rankings = listed_by.map(doctors => if scale.ranks_everyone {
    List<Int>.filled_by(scale.doctors, at => at)
  } else {
    doctors.keys().filter(_ => rng.below(20) > 0)  // It turns a few of them down.
  })

  for edit ranking in rankings { rng.shuffle(edit ranking) }
  caps = List.filled_by(scale.regions, region => scale.cap(region))
  Country { doctors: scale.doctors, caps, capacity: 12, applicants, listed_by, rankings }
}

// Every id is as long as the limits allow, since those take the most memory.
fn code(number: Int) -> Text { number.zero_pad(32) }

pub fn codes(numbers: [Int]) -> List<Text> { numbers.map(code) }

// ## Entering it

data HospitalEntry is Json { name: Text, region: Text, capacity: Int, account: Text }
data DoctorEntry is Json { name: Text, account: Text }
data Pair is Json { own: Text, partner: Text }

// One account acts for everyone, since sign-ups from one address are limited.
pub const account = "ministry"

pub fn put(api: web.Client, path: Url, body: Str) {
  _ = api.request(path, web.Request { method: "PUT", body: :bytes("application/json", body) })
}

fn enter(api: web.Client, country: Country) {
  tasks.each_index(country.caps.size, max_tasks: 32, id => {
    put(api, "/matches/m/regions/{code(id)}", json.object().put("cap", country.caps[id]).finish())
  })

  tasks.each_index(country.doctors, max_tasks: 32, id => {
    put(api, "/matches/m/doctors/{code(id)}", json.encode(DoctorEntry {
      name: "Doctor {id}",
      account,
    }))
  })

  tasks.each_index(country.rankings.size, max_tasks: 8, id => {
    entry = HospitalEntry {
      name: "Hospital {id}",
      region: code(id % country.caps.size),
      capacity: country.capacity,
      account,
    }

    put(api, "/matches/m/hospitals/{code(id)}", json.encode(entry))
    ranking = json.object().put("doctors", codes(country.rankings[id])).finish()
    put(api, "/matches/m/hospitals/{code(id)}/ranking", ranking)
  })

  tasks.each_index(country.applicants.size, max_tasks: 32, at => apply(api, country.applicants[at]))
}

fn apply(api: web.Client, applicant: Applicant) {
  first = applicant.doctors[0]
  second = applicant.doctors.get(1) else {
    ranking = json.object().put("hospitals", applicant.choices.map(choice => choice[0])).finish()
    return put(api, "/matches/m/doctors/{first}/ranking", ranking)
  }

  put(api, "/matches/m/doctors/{first}/partner", json.object().put("partner", second).finish())
  put(api, "/matches/m/doctors/{second}/partner", json.object().put("partner", first).finish())
  pairs = applicant.choices.map(choice => Pair { own: choice[0], partner: choice[1] })
  put(api, "/matches/m/doctors/{first}/joint-ranking", json.object().put("pairs", pairs).finish())
}

// ## Checking the result

// To save memory, this leaves out the ranks of doctors who didn't ask for the hospital.
pub fn Country.entries(self) -> Entries {
  var caps = Map<Text, Int?>(), hospitals = Map<Text, referee.Hospital>()
  for region, cap in @caps { caps[code(region)] = cap }
  for id, ranking in @rankings {
    var ranks = Map<Text, Int>()
    for rank, doctor in ranking {
      if @listed_by[id].has(doctor) { ranks[code(doctor)] = rank }
    }

    hospitals[code(id)] = referee.Hospital {
      region: code(id % @caps.size),
      capacity: @capacity,
      ranks,
    }
  }

  doctors = List.filled_by(@doctors, code)
  Entries { caps, hospitals, doctors, applicants: @applicants }
}

// The rules would all hold of a search that did its job badly.
fn check_quality(scale: Scale, report: Report) {
  passed_over = report.complaints.count(complaint => complaint.ground != "move_within_region")
  Console.print(
    "{report.unplaced.size} unplaced, {report.complaints.size} complaints, {passed_over} passed over"
  )
  if report.unplaced.size > scale.doctors / 20 { panic("too many doctors have no post") }
  if passed_over > scale.doctors / 1_000 { panic("too many doctors were passed over") }
}

// ## Running the server

data Session is Json { token: Text }

pub fn start(memory: Str) -> exec.Child {
  program = settings.program("PROGRAM") else panic("PROGRAM isn't set")
  options = exec.Start {
    output: :pipe,
    env: [
      exec.Variable { name: "PLANNER_NAME", value: account },
      exec.Variable { name: "PLANNER_PASSWORD", value: "a long password" },
      exec.Variable { name: "STET_MEMORY", value: memory },
    ],
    overrides: exec.any_environment(),
  }

  :started(server) = exec.start(program, options) else panic("the server didn't start")
  if Exec.stream(server, :output)?.next() is none { panic("the server didn't start") }
  server
}

pub fn log_in() -> web.Client {
  url = settings.url("URL") else panic("URL isn't set")
  var api = web.Client { site: web.site(url) }
  login = json.object().put("name", account).put("password", "a long password").finish()
  api.auth = web.bearer_from_secret(api.post_json<Session>("/login", login).token, url)
  api
}

pub fn wait_for_result(api: web.Client, match_id: Str, time_limit: Duration) -> Report {
  deadline = Clock.monotonic() + time_limit
  while api.send("/matches/{match_id}/result", web.Request {}).status() == some(409) {
    if Clock.monotonic() > deadline { panic("no result came") }
    _ = tasks.sleep(200ms)
  }

  api.get_json<Report>("/matches/{match_id}/result")
}

pub fn run(scale: Scale) {
  check_quality(scale, report_on(invent_country(scale), scale.memory, 10m))
}

// Returns the report once the referee has passed it. The time limit is on the closing.
pub fn report_on(country: Country, memory: Str, time_limit: Duration) -> Report {
  var server = start(memory)
  api = log_in()
  _ = api.post("/matches", :json(`{"id":"m","name":"National"}`))
  with Http = client.new_pool() { enter(api, country) }
  _ = api.post("/matches/m/close", :empty)
  _ = exec.stop(server, :kill, 0s)

  killed_at = Clock.monotonic()
  server = start(memory)
  report = wait_for_result(api, "m", time_limit)
  Console.print("the result came {Clock.monotonic() - killed_at} after the kill")
  if referee.fault_in(report, country.entries()) is some(fault) {
    Console.print(fault)
    panic("the report doesn't follow from what was sent")
  }

  _ = api.get("/matches/m/roll")
  _ = api.get("/matches/m/me")
  _ = api.get("/matches/m/hospitals")
  for page in ["applicants", "ranking", "postings"] {
    _ = api.get("/matches/m/hospitals/{code(0)}/{page}")
  }

  own = if country.applicants[0].doctors.size == 2 { "joint-ranking" } else { "ranking" }
  for page in [own, "posting"] { _ = api.get("/matches/m/doctors/{code(0)}/{page}") }

  if exec.stop(server, :term, 30s) is not :exited(0) { panic("the server didn't stop cleanly") }
  report
}
