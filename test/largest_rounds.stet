// Later rounds of a match with as many doctors, hospitals and regions as the limits allow. The
// server is killed as rounds open. Then one round places everyone, and the next as many latecomers.
import client
import exec
import json { Json }
import tasks
import web
import ./support/country { account, put }
import ./support/referee

const doctors = 20_000
const in_couples = 4_000
const hospitals = 2_000
const regions = 500
const memory = "1G"

data RollDoctor { id: Text, partner: Text? }
data RollHospital { id: Text }
data Roll is Json { doctors: List<RollDoctor>, hospitals: List<RollHospital> }

// The longest name, in the widest characters.
fn entry() -> json.Writer {
  json.object().put("name", "🩺".repeat(100)).put("account", account)
}

fn enroll(api: web.Client, round: Int, first: Int) {
  tasks.each_index(doctors, max_tasks: 32, at => {
    put(api, "/matches/{round}/doctors/{first + at}", entry().finish())
  })

  tasks.each_index(in_couples, max_tasks: 32, at => {
    naming = json.object().put("partner", "{first + (at ^ 1)}").finish()
    put(api, "/matches/{round}/doctors/{first + at}/partner", naming)
  })
}

// There are posts for two rounds of doctors.
fn set_up_first_round(api: web.Client) {
  _ = api.post("/matches", :json(`{"id":"0","name":"First"}`))
  tasks.each_index(regions, max_tasks: 32, id => {
    put(api, "/matches/0/regions/{id}", json.object().put("cap", 2 * doctors / regions).finish())
  })

  tasks.each_index(hospitals, max_tasks: 32, id => {
    body = entry().put("region", "{id % regions}").put("capacity", 2 * doctors / hospitals)
    put(api, "/matches/0/hospitals/{id}", body.finish())
  })

  enroll(api, 0, 0)
}

// Each hospital ranks ten doctors, who list only that hospital.
fn seal(api: web.Client, round: Int, first: Int) {
  tasks.each_index(hospitals, max_tasks: 32, id => {
    ranking = json.object().put("doctors", List.filled_by(10, at => "{first + id * 10 + at}"))
    put(api, "/matches/{round}/hospitals/{id}/ranking", ranking.finish())
  })

  tasks.each_index(doctors, max_tasks: 32, at => {
    (doctor, hospital) = (first + at, "{at / 10}")
    if at < in_couples {
      pairs = `{"pairs":[{"own":"H","partner":"H"}]}`.replace("H", hospital)
      put(api, "/matches/{round}/doctors/{doctor}/joint-ranking", pairs)
    } else {
      ranking = json.object().put("hospitals", [hospital]).finish()
      put(api, "/matches/{round}/doctors/{doctor}/ranking", ranking)
    }
  })
}

fn publish(api: web.Client, round: Int) -> referee.Report {
  _ = api.post("/matches/{round}/close", :empty)
  country.wait_for_result(api, "{round}", 2m)
}

fn open_round(api: web.Client, round: Int) {
  started = Clock.monotonic()
  body = json.object().put("id", "{round}").put("name", "Later").finish()
  _ = api.post("/matches/{round - 1}/next-round", :json(body))
  took = Clock.monotonic() - started
  Console.print("round {round} opened in {took}")
  if took > 10s { panic("the round took too long to open") }
}

fn check_whole(api: web.Client, round: Int) {
  roll =
    json.decode<Roll>(api.request("/matches/{round}/roll", web.Request { max_body: 64 << 20 }).body)
  counts =
    (roll.doctors.size, roll.doctors.count(it => it.partner is not none), roll.hospitals.size)
  if counts != (doctors, in_couples, hospitals) { panic("the round isn't whole") }
}

fn main() {
  var server = country.start(memory), round = 0
  api = country.log_in()
  with Http = client.new_pool() { set_up_first_round(api) }

  for delay in [0ms, 20ms, 100ms, 500ms] {
    _ = publish(api, round)
    round += 1
    _ = tasks.all(
      () => open_round(api, round) catch _ {},
      () => {
        _ = tasks.sleep(delay)
        _ = exec.stop(server, :kill, 0s)
      },
    )

    server = country.start(memory)
    if api.send("/matches/{round}/hospitals", web.Request {}).status() == some(404) {
      Console.print("round {round} was lost whole")
      open_round(api, round)
    }

    check_whole(api, round)
  }

  with Http = client.new_pool() { seal(api, round, 0) }
  _ = publish(api, round)
  round += 1
  open_round(api, round)
  with Http = client.new_pool() {
    enroll(api, round, doctors)
    seal(api, round, doctors)
  }

  report = publish(api, round)
  if report.placements.size != doctors or report.earlier?.size != some(doctors) {
    panic("each of the two rounds should place all of its doctors")
  }

  if not report.stable or not report.vacancies.is_empty() { panic("every post should be filled") }
  _ = api.get("/matches/{round}/hospitals")
  _ = api.get("/matches/{round}/hospitals/0/postings")
  if exec.stop(server, :term, 30s) is not :exited(0) { panic("the server didn't stop cleanly") }
}
