// Invents matches with many small hospitals, of which some are popular. city.stet has the other
// kind.
import random
import ./country { Country, long_ids }
import ./referee { Applicant }

pub data Scale {
  doctors: Size,
  regions: Size,
  couple_every: Size = 50,  // A couple begins at each multiple of this, so 2 puts everyone in one.
  hospitals_listed: Size,
  pairs_listed: Size,
  ranks_everyone: Bool,
}

fn Scale.hospitals(self) -> Size { @doctors / 10 }

// A third of the regions are capped, at 9 doctors for every 12 posts.
fn Scale.cap(self, region: Int) -> Int? {
  if region % 3 == 0 { @hospitals() / @regions * 9 } else { none }
}

pub fn invent(scale: Scale) -> Country {
  var rng = random.new(2027), applicants = List<Applicant>(), next = 0
  var listed_by = List.filled(scale.hospitals(), Set<Int>())
  while next < scale.doctors {
    is_couple = next % scale.couple_every == 0
    doctors: List<Int> = if is_couple { [next, next + 1] } else { [next] }
    var choices = Set<List<Text>>()
    while choices.size < if is_couple { scale.pairs_listed } else { scale.hospitals_listed } {
      // Hospitals with low numbers are the popular ones.
      choice = doctors.map(_ => min(rng.below(scale.hospitals()), rng.below(scale.hospitals())))
      for at, hospital in choice { listed_by[hospital].add(doctors[at]) }
      choices.add(long_ids(choice))
    }

    applicants.push(Applicant { doctors: long_ids(doctors), choices: choices.keys() })
    next += doctors.size
  }

  var rankings = listed_by.map(doctors => if scale.ranks_everyone {
    List<Int>.filled_by(scale.doctors, at => at)
  } else {
    doctors.keys().filter(_ => rng.below(20) > 0)  // It turns a few of them down.
  })

  for edit ranking in rankings { rng.shuffle(edit ranking) }
  caps = List.filled_by(scale.regions, region => scale.cap(region))
  Country { doctors: scale.doctors, caps, capacity: 12, applicants, listed_by, rankings }
}
