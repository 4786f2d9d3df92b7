// Checks a planner's report against all that was sent to the server. It's written from NOTES.md,
// and must share no code with src/, or one slip would fool both.
import json { Json }

// The lowest rank is the most wanted.
pub data Hospital { region: Text, capacity: Int, ranks: Map<Text, Int> }

// One doctor or two, and for each choice a hospital for each of them.
pub data Applicant { doctors: List<Text>, choices: List<List<Text>> }

pub data Entries {
  caps: Map<Text, Int?>,  // by region
  hospitals: Map<Text, Hospital>,
  doctors: List<Text>,
  applicants: List<Applicant>,
  earlier: List<Earlier>? = none,  // It's none if the match follows no other.
}

// A placement from an earlier round.
pub data Earlier { doctor: Text, hospital: Text, round: Text }
pub Earlier is Json { round as "match" }

pub data Placement { doctor: Text, hospital: Text }
pub data Vacancy { hospital: Text, region: Text, posts: Int }
pub data Region { id: Text, cap: Int?, placed: Int }
pub data Complaint { wanted: List<Placement>, ground: Text }

pub data Report {
  stable: Bool,
  placements: List<Placement>,
  unplaced: List<Text>,
  vacancies: List<Vacancy>,
  regions: List<Region>,
  complaints: List<Complaint>,
  earlier: List<Earlier>?,
}

pub Report is Json

// Returns the first thing that's wrong with the report.
pub fn fault_in(report: Report, entries: Entries) -> Text? {
  if flaw_in(report.placements, entries) is some(flaw) { return flaw }
  result = Result(entries, report.placements)
  (vacancies, regions, complaints) = (result.vacancies(), result.regions(), result.complaints())
  if vacancies.any(vacancy => vacancy.posts < 0) { return "a hospital is over its cap" }
  if regions.any(region => region.cap is some(cap) and region.placed > cap) {
    return "a region is over its cap"
  }

  unplaced = entries.doctors.filter(doctor => not result.posted.has(doctor)).sorted()
  if report.unplaced != unplaced { return "the unplaced are {unplaced}" }
  earlier = entries.earlier.map(placements => placements.sorted_by(it => it.doctor))
  if report.earlier != earlier { return "the earlier placements are wrong" }
  if report.vacancies != vacancies { return "the vacancies are {vacancies}" }
  if report.regions != regions { return "a region's cap or intake is wrong" }
  for complaint in report.complaints {
    has_vacancy =
      complaint.wanted.any(new => report.vacancies.any(it => it.hospital == new.hospital))
    if complaint.ground != "outranks" and not has_vacancy { return "{complaint} has no vacancy" }
  }

  if report.complaints != complaints { return "the complaints are {complaints}" }
  if report.stable != complaints.is_empty() { return "the verdict is wrong" }
  none
}

fn flaw_in(placements: [Placement], entries: Entries) -> Text? {
  posted = Map.of(placements, placement => (placement.doctor, placement.hospital))
  if posted.size != placements.size { return "a doctor has two posts" }
  for earlier in entries.earlier else [] {
    if posted.has(earlier.doctor) { return "a doctor has posts from two rounds" }
    if not entries.hospitals.has(earlier.hospital) { return "{earlier} has lost its hospital" }
  }

  applied = Set.of(entries.applicants.flat_map(applicant => applicant.doctors))
  for placement in placements {
    if not applied.has(placement.doctor) { return "{placement} has no ranking behind it" }
    if entries.rank_of(placement) is none { return "{placement} wasn't ranked by the hospital" }
  }

  for applicant in entries.applicants {
    given = applicant.doctors.filter_map(doctor => copy posted.get(doctor))
    if not given.is_empty() and not applicant.choices.has(given) {
      return "{applicant.doctors} didn't ask for {given}"
    }
  }

  none
}

fn Entries.rank_of(self, placement: Placement) -> Int? {
  (try @hospitals.get(placement.hospital)).ranks.get(placement.doctor)
}

// Placements whose hospitals all exist, and ranked their doctors.
type Result {
  entries: read Entries,
  posted: Map<Text, Text>,
  by_hospital: Map<Text, List<Placement>>,
  by_region: Map<Text, List<Placement>>,
  earlier_by_hospital: Map<Text, List<Earlier>>,
  earlier_by_region: Map<Text, List<Earlier>>,
}

fn Result.new(entries: Entries, placements: [Placement]) -> Result {
  best_first = placements.sorted_by(it => entries.hospitals[it.hospital].ranks[it.doctor])
  earlier = entries.earlier else []
  Result {
    entries,
    posted: Map.of(placements, placement => (placement.doctor, placement.hospital)),
    by_hospital: best_first.group_by(placement => placement.hospital),
    by_region: placements.group_by(placement => entries.hospitals[placement.hospital].region),
    earlier_by_hospital: earlier.group_by(it => it.hospital),
    earlier_by_region: earlier.group_by(it => entries.hospitals[it.hospital].region),
  }
}

// This round's doctors, who are the only ones that can be replaced.
fn Result.staff(self, hospital: Str) -> [Placement] { @by_hospital.get(hospital) else return [] }

fn Result.headcount(self, hospital: Str) -> Int {
  @staff(hospital).size + (@earlier_by_hospital.get(hospital)?.size else 0)
}

fn Result.intake(self, region: Str) -> Int {
  (@by_region.get(region)?.size else 0) + (@earlier_by_region.get(region)?.size else 0)
}

fn Result.region_of(self, post: Placement) -> Str { @entries.hospitals[post.hospital].region }

fn Result.rank(self, post: Placement) -> Int {
  @entries.hospitals[post.hospital].ranks[post.doctor]
}

fn Result.vacancies(self) -> List<Vacancy> {
  all = @entries.hospitals.map((id, hospital) => {
    Vacancy { hospital: id, region: hospital.region, posts: hospital.capacity - @headcount(id) }
  })

  all.filter(vacancy => vacancy.posts != 0).sorted_by(vacancy => vacancy.hospital)
}

fn Result.regions(self) -> List<Region> {
  @entries.caps.map((id, cap) => Region { id, cap, placed: @intake(id) }).sorted_by(it => it.id)
}

fn Result.complaints(self) -> List<Complaint> {
  @entries.applicants
    .filter_map(applicant => @complaint_of(applicant))
    .sorted_by(complaint => complaint.wanted[0].doctor)
}

fn Result.complaint_of(self, applicant: Applicant) -> Complaint? {
  doctors = applicant.doctors
  own = doctors.filter_map(doctor => Placement { doctor, hospital: try @posted.get(doctor) })
  var justified = List<Complaint>()
  for choice in applicant.choices {
    wanted =
      List.filled_by(doctors.size, at => Placement { doctor: doctors[at], hospital: choice[at] })
    if wanted == own { break }
    if wanted.any(new => @entries.rank_of(new) is none) { continue }
    ground = @ground(own, wanted) else continue
    justified.push(Complaint { wanted: wanted.sorted_by(new => new.doctor), ground })
  }

  justified.first_where(it => it.ground != "move_within_region") else justified.first()
}

fn Result.ground(self, own: [Placement], wanted: [Placement]) -> Text? {
  if not @can_make_room(own, wanted, wanted) { return none }
  if @can_make_room(own, wanted, own) { return "outranks" }
  with_room = wanted.filter(new => @entries.caps[@region_of(new)] != some(@intake(@region_of(new))))
  if @can_make_room(own, wanted, own + with_room) { "vacancy" } else { "move_within_region" }
}

// Tries every way for each newcomer to replace a doctor, or to take an empty post if they may.
fn Result.can_make_room(
  self,
  own: [Placement],
  wanted: [Placement],
  may_add: [Placement],
  replaced: [Placement] = [],
  next: Size = 0,
) -> Bool {
  new = wanted.get(next) else {
    leaving = own + replaced.filter(held => not own.has(held))
    return wanted.all(each => @keeps_caps(each, leaving, wanted))
  }

  staff = @staff(new.hospital)
  has_post = own.has(new) or @headcount(new.hospital) < @entries.hospitals[new.hospital].capacity
  if may_add.has(new) and has_post and @can_make_room(own, wanted, may_add, replaced, next + 1) {
    return true
  }

  // The lowest four give every way, as two may be the applicant's own and two may be replaced.
  staff.last_items(4).any(held => {
    not replaced.has(held)
      and wanted.all(other => other.hospital != new.hospital or @rank(other) < @rank(held))
      and @can_make_room(own, wanted, may_add, replaced + [held], next + 1)
  })
}

fn Result.keeps_caps(self, new: Placement, leaving: [Placement], wanted: [Placement]) -> Bool {
  region = @region_of(new)
  at_hospital = @headcount(new.hospital)
    - leaving.count(post => post.hospital == new.hospital)
    + wanted.count(post => post.hospital == new.hospital)
  in_region = @intake(region)
    - leaving.count(post => @region_of(post) == region)
    + wanted.count(post => @region_of(post) == region)
  at_hospital <= @entries.hospitals[new.hospital].capacity
    and in_region <= (@entries.caps[region] else in_region)
}
