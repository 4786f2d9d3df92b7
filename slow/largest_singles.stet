// As many single doctors and hospitals as the limits allow, with full lists drawn at random, get a
// stable result in the memory that README.md gives.
import random
import /test/support/country { Country, long_ids }
import /test/support/referee { Applicant }
import /test/support/trial

const doctors = 20_000
const hospitals = 2_000

fn shuffled(edit rng: random.Rng, count: Size) -> List<Int> {
  var numbers = List<Int>.filled_by(count, at => at)
  rng.shuffle(edit numbers)
  numbers
}

fn main() {
  var rng = random.new(2027), listed_by = List.filled(hospitals, Set<Int>())
  applicants = List.filled_by(doctors, doctor => {
    listed = shuffled(edit rng, hospitals)
    for hospital in listed[..100] { listed_by[hospital].add(doctor) }
    Applicant {
      doctors: long_ids([doctor]),
      choices: listed[..100].map(hospital => long_ids([hospital])),
    }
  })

  rankings = List.filled_by(hospitals, _ => shuffled(edit rng, doctors))
  largest = Country { doctors, caps: [none], capacity: 10, applicants, listed_by, rankings }
  if not trial.refereed_report(largest, "4G", 1m).stable { panic("the result should be stable") }
}
