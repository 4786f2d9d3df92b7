// Later rounds of a match with as many doctors, hospitals and regions as the limits allow. The
// server is killed as rounds open. Then one round places everyone, and the next as many latecomers.
import client
import json { Json }
import tasks
import web
import ./support/server { Match, Pair }

const doctors = 20_000
const in_couples = 4_000
const hospitals = 2_000
const regions = 500
const memory = "1G"

// It's in the widest characters too.
const longest_name = "🩺".repeat(100)

data RollDoctor { id: Text, partner: Text? }
data RollHospital { id: Text }
data Roll is Json { doctors: List<RollDoctor>, hospitals: List<RollHospital> }

// The doctors' ids are the numbers from `first` on.
fn enroll(round: Match, first: Int) {
  ids = List.filled_by(doctors, at => "{first + at}")
  round.put_doctors(ids, longest_name)
  tasks.each_index(in_couples / 2, max_tasks: 32, at => {
    round.form_couple(ids[2 * at], ids[2 * at + 1])
  })
}

// There are posts for two rounds of doctors.
fn set_up(round: Match) {
  tasks.each_index(regions, max_tasks: 32, id => round.put_region("{id}", 2 * doctors / regions))
  tasks.each_index(hospitals, max_tasks: 32, id => {
    round.put_hospital("{id}", longest_name, "{id % regions}", 2 * doctors / hospitals)
  })

  enroll(round, 0)
}

// Each hospital ranks ten doctors, who list only that hospital.
fn seal(round: Match, first: Int) {
  tasks.each_index(hospitals, max_tasks: 32, id => {
    round.seal(server.hospital_ranking("{id}", List.filled_by(10, at => "{first + id * 10 + at}")))
  })

  tasks.each_index(doctors, max_tasks: 32, at => {
    (doctor, hospital) = ("{first + at}", "{at / 10}")
    if at < in_couples {
      round.seal(server.joint_ranking(doctor, [Pair { own: hospital, partner: hospital }]))
    } else {
      round.seal(server.doctor_ranking(doctor, [hospital]))
    }
  })
}

fn open_in_time(previous: Match, id: Str) -> ignorable Match {
  started = Clock.monotonic()
  next = previous.open_next_round(id)
  took = Clock.monotonic() - started
  Console.print("round {id} opened in {took}")
  if took > 10s { panic("the round took too long to open") }
  next
}

fn check_whole(round: Match) {
  reply = round.api.request("/matches/{round.id}/roll", web.Request { max_body: 64 << 20 })
  roll = json.decode<Roll>(reply.body)
  counts =
    (roll.doctors.size, roll.doctors.count(it => it.partner is not none), roll.hospitals.size)
  if counts != (doctors, in_couples, hospitals) { panic("the round isn't whole") }
}

fn main() {
  var process = server.start(memory)
  api = server.log_in()
  var round = server.open_match(api, "first")
  with Http = client.new_pool() { set_up(round) }

  for delay in [0ms, 20ms, 100ms, 500ms] {
    round.publish()
    next = Match { api, id: "killed-after-{delay.ms()}" }
    _ = tasks.all(
      () => {
        _ = open_in_time(round, next.id) catch _ { return }
      },
      () => {
        _ = tasks.sleep(delay)
        server.kill(process)
      },
    )

    process = server.start(memory)
    if api.send("/matches/{next.id}/hospitals", web.Request {}).status() == some(404) {
      Console.print("round {next.id} was lost whole")
      open_in_time(round, next.id)
    }

    check_whole(next)
    round = next
  }

  with Http = client.new_pool() { seal(round, 0) }
  round.publish()
  last = open_in_time(round, "last")
  with Http = client.new_pool() {
    enroll(last, doctors)
    seal(last, doctors)
  }

  report = last.publish()
  if report.placements.size != doctors or report.earlier?.size != some(doctors) {
    panic("each of the two rounds should place all of its doctors")
  }

  if not report.stable or not report.vacancies.is_empty() { panic("every post should be filled") }
  _ = api.get("/matches/last/hospitals")
  _ = api.get("/matches/last/hospitals/0/postings")
  server.stop(process)
}
