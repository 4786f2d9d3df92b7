// Runs a country's match through the built server, kills it just after closing, and checks the
// result against the rankings that were sent. It needs PROGRAM, PORT and URL, and an empty folder.
import client
import random
import tasks
import ./referee { Applicant, Entries, Report }
import ./server { Match, Pair }

pub data Scale {
  doctors: Size,
  regions: Size,
  couple_every: Size = 50,  // A couple begins at each multiple of this, so 2 puts everyone in one.
  hospitals_listed: Size,
  pairs_listed: Size,
  ranks_everyone: Bool,
  memory: Text,  // The server's limit, as STET_MEMORY takes it.
}

fn Scale.hospitals(self) -> Size { @doctors / 10 }

// A third of the regions are capped, at 9 doctors for every 12 posts.
fn Scale.cap(self, region: Int) -> Int? {
  if region % 3 == 0 { @hospitals() / @regions * 9 } else { none }
}

// Every id here is a number, and the hospitals are dealt to the regions in turn. `listed_by` has
// the doctors who asked for each hospital.
pub data Country {
  doctors: Size,
  caps: List<Int?>,
  capacity: Int,
  applicants: List<Applicant>,
  listed_by: List<Set<Int>>,
  rankings: List<List<Int>>,
}

pub fn invent_country(scale: Scale) -> Country {
  var rng = random.new(2027), applicants = List<Applicant>(), next = 0
  var listed_by = List.filled(scale.hospitals(), Set<Int>())
  while next < scale.doctors {
    is_couple = next % scale.couple_every == 0
    doctors: List<Int> = if is_couple { [next, next + 1] } else { [next] }
    var choices = Set<List<Text>>()
    while choices.size < if is_couple { scale.pairs_listed } else { scale.hospitals_listed } {
      // Hospitals with low numbers are the popular ones.
      choice = doctors.map(_ => min(rng.below(scale.hospitals()), rng.below(scale.hospitals())))
      for at, hospital in choice { listed_by[hospital].add(doctors[at]) }
      choices.add(long_ids(choice))
    }

    applicants.push(Applicant { doctors: long_ids(doctors), choices: choices.keys() })
    next += doctors.size
  }

  var rankings = listed_by.map(doctors => if scale.ranks_everyone {
    List<Int>.filled_by(scale.doctors, at => at)
  } else {
    doctors.keys().filter(_ => rng.below(20) > 0)  // It turns a few of them down.
  })

  for edit ranking in rankings { rng.shuffle(edit ranking) }
  caps = List.filled_by(scale.regions, region => scale.cap(region))
  Country { doctors: scale.doctors, caps, capacity: 12, applicants, listed_by, rankings }
}

// Every id is as long as the limits allow, since those take the most memory.
pub fn long_id(number: Int) -> Text { number.zero_pad(32) }

pub fn long_ids(numbers: [Int]) -> List<Text> { numbers.map(long_id) }

// ## Entering it

fn enter(round: Match, country: Country) {
  tasks.each_index(country.caps.size, max_tasks: 32, at => {
    round.put_region(long_id(at), country.caps[at])
  })

  round.put_doctors(List.filled_by(country.doctors, long_id), "A new doctor")
  tasks.each_index(country.rankings.size, max_tasks: 8, at => {
    region = long_id(at % country.caps.size)
    round.put_hospital(long_id(at), "Hospital {at}", region, country.capacity)
    round.seal(server.hospital_ranking(long_id(at), long_ids(country.rankings[at])))
  })

  tasks.each_index(country.applicants.size, max_tasks: 32, at => {
    apply(round, country.applicants[at])
  })
}

fn apply(round: Match, applicant: Applicant) {
  first = applicant.doctors[0]
  if applicant.doctors.get(1) is some(second) {
    round.form_couple(first, second)
    pairs = applicant.choices.map(choice => Pair { own: choice[0], partner: choice[1] })
    round.seal(server.joint_ranking(first, pairs))
  } else {
    round.seal(server.doctor_ranking(first, applicant.choices.map(choice => choice[0])))
  }
}

// ## Checking the result

// To save memory, this leaves out the ranks of doctors who didn't ask for the hospital.
pub fn Country.entries(self) -> Entries {
  var caps = Map<Text, Int?>(), hospitals = Map<Text, referee.Hospital>()
  for region, cap in @caps { caps[long_id(region)] = cap }
  for id, ranking in @rankings {
    var ranks = Map<Text, Int>()
    for rank, doctor in ranking {
      if @listed_by[id].has(doctor) { ranks[long_id(doctor)] = rank }
    }

    hospitals[long_id(id)] = referee.Hospital {
      region: long_id(id % @caps.size),
      capacity: @capacity,
      ranks,
    }
  }

  doctors = List.filled_by(@doctors, long_id)
  Entries { caps, hospitals, doctors, applicants: @applicants }
}

// The rules would all hold of a search that did its job badly.
fn check_quality(scale: Scale, report: Report) {
  passed_over = report.complaints.count(complaint => complaint.ground != "move_within_region")
  Console.print(
    "{report.unplaced.size} unplaced, {report.complaints.size} complaints, {passed_over} passed over"
  )
  if report.unplaced.size > scale.doctors / 20 { panic("too many doctors have no post") }
  if passed_over > scale.doctors / 1_000 { panic("too many doctors were passed over") }
}

pub fn run(scale: Scale) {
  check_quality(scale, report_on(invent_country(scale), scale.memory, 10m))
}

// Returns the report once the referee has passed it. The time limit is on the closing.
pub fn report_on(country: Country, memory: Str, time_limit: Duration) -> Report {
  var process = server.start(memory)
  api = server.log_in()
  round = server.open_match(api, "m")
  with Http = client.new_pool() { enter(round, country) }
  round.close()
  server.kill(process)

  killed_at = Clock.monotonic()
  process = server.start(memory)
  report = round.wait_for_result(time_limit)
  Console.print("the result came {Clock.monotonic() - killed_at} after the kill")
  if referee.fault_in(report, country.entries()) is some(fault) {
    Console.print(fault)
    panic("the report doesn't follow from what was sent")
  }

  _ = api.get("/matches/m/roll")
  _ = api.get("/matches/m/me")
  _ = api.get("/matches/m/hospitals")
  for page in ["applicants", "ranking", "postings"] {
    _ = api.get("/matches/m/hospitals/{long_id(0)}/{page}")
  }

  own = if country.applicants[0].doctors.size == 2 { "joint-ranking" } else { "ranking" }
  for page in [own, "posting"] { _ = api.get("/matches/m/doctors/{long_id(0)}/{page}") }

  server.stop(process)
  report
}
