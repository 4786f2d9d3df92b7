// Runs an invented match through the built server, kills it just after closing, and judges the
// result.
import client
import tasks
import ./city { Shape }
import ./country { Country, long_id, long_ids }
import ./nation { Scale }
import ./referee { Applicant, Report }
import ./server { Match, Pair }

// ## How good a result has to be

// The referee would pass a search that did its job badly, so these two also set a bar.
pub fn check_nation(scale: Scale, memory: Str) {
  report = refereed_report(nation.invent(scale), memory, 10m)
  passed_over = report.complaints.count(complaint => complaint.ground != "move_within_region")
  Console.print(
    "{report.unplaced.size} unplaced, {report.complaints.size} complaints, {passed_over} passed over"
  )
  if report.unplaced.size > scale.doctors / 20 { panic("too many doctors have no post") }
  if passed_over > scale.doctors / 1_000 { panic("too many doctors were passed over") }
}

// The city has to fill its one region within two minutes, and leave fewer than one `outranks`
// complaint for every 100 doctors. `expected_placed` is the cap that its shape works out to.
pub fn check_city(doctors: Size, expected_placed: Int) {
  report = refereed_report(city.invent(Shape { doctors }, 2027), "256M", 2m)
  outranks = report.complaints.count(complaint => complaint.ground == "outranks")
  Console.print(
    "{report.placements.size} placed, {report.complaints.size} complaints, {outranks} outranks"
  )
  if report.placements.size != expected_placed { panic("the region isn't full") }
  if outranks * 100 >= doctors { panic("too many doctors were passed over") }
}

// ## Getting the result

// Returns the report once the referee has passed it. The time limit is on the closing.
pub fn refereed_report(country: Country, memory: Str, time_limit: Duration) -> Report {
  var process = server.start(memory)
  api = server.log_in()
  round = server.open_match(api, "m")
  with Http = client.new_pool() { enter(round, country) }
  round.close()
  server.kill(process)

  killed_at = Clock.monotonic()
  process = server.start(memory)
  report = round.wait_for_result(time_limit)
  Console.print("the result came {Clock.monotonic() - killed_at} after the kill")
  if referee.fault_in(report, country.entries()) is some(fault) {
    Console.print(fault)
    panic("the report doesn't follow from what was sent")
  }

  _ = api.get("/matches/m/roll")
  _ = api.get("/matches/m/me")
  _ = api.get("/matches/m/hospitals")
  for page in ["applicants", "ranking", "postings"] {
    _ = api.get("/matches/m/hospitals/{long_id(0)}/{page}")
  }

  own = if country.applicants[0].doctors.size == 2 { "joint-ranking" } else { "ranking" }
  for page in [own, "posting"] { _ = api.get("/matches/m/doctors/{long_id(0)}/{page}") }

  server.stop(process)
  report
}

fn enter(round: Match, country: Country) {
  tasks.each_index(country.caps.size, max_tasks: 32, at => {
    round.put_region(long_id(at), country.caps[at])
  })

  round.put_doctors(List.filled_by(country.doctors, long_id), "A new doctor")
  tasks.each_index(country.rankings.size, max_tasks: 8, at => {
    region = long_id(at % country.caps.size)
    round.put_hospital(long_id(at), "Hospital {at}", region, country.capacity)
    round.seal(server.hospital_ranking(long_id(at), long_ids(country.rankings[at])))
  })

  tasks.each_index(country.applicants.size, max_tasks: 32, at => {
    apply(round, country.applicants[at])
  })
}

fn apply(round: Match, applicant: Applicant) {
  first = applicant.doctors[0]
  if applicant.doctors.get(1) is some(second) {
    round.form_couple(first, second)
    pairs = applicant.choices.map(choice => Pair { own: choice[0], partner: choice[1] })
    round.seal(server.joint_ranking(first, pairs))
  } else {
    round.seal(server.doctor_ranking(first, applicant.choices.map(choice => choice[0])))
  }
}
