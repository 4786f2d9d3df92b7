// Invents matches with a few large hospitals in capped regions, where people broadly agree on which
// hospitals and doctors are the best.
import random
import ./country { Country, long_ids }
import ./referee { Applicant }

pub data Shape {
  doctors: Size,
  percent_in_couples: Int = 20,
  hospitals: Size = 15,
  regions: Size = 1,      // This has to divide the hospitals.
  cap_percent: Int = 85,  // of a region's posts
}

// There are 105 posts for every 100 doctors, and everyone ranks everyone.
pub fn invent(shape: Shape, seed: Int) -> Country {
  Shape { doctors, hospitals, regions, .. } = shape
  var rng = random.new(seed), applicants = List<Applicant>(), next = 0
  appeal = List.filled_by(hospitals, at => 1.5 - 2.0 * F64(at) / F64(hospitals))
  while next < doctors {
    order = best_first(edit rng, appeal, 1.0)
    if next < doctors * shape.percent_in_couples / 100 {
      var pairs = Set<List<Text>>()
      for at in order {
        pairs.extend([long_ids([at, at]), long_ids([at, rng.below(hospitals)])])
      }

      applicants.push(Applicant { doctors: long_ids([next, next + 1]), choices: pairs.keys() })
      next += 2
    } else {
      applicants.push(Applicant {
        doctors: long_ids([next]),
        choices: order.map(at => long_ids([at])),
      })

      next += 1
    }
  }

  merit = List.filled_by(doctors, _ => rng.normal())
  capacity = doctors * 105 / 100 / hospitals
  Country {
    doctors,
    caps: List<Int?>.filled(regions, hospitals / regions * capacity * shape.cap_percent / 100),
    capacity,
    applicants,
    listed_by: List.filled(hospitals, Set.of(List<Int>.filled_by(doctors, at => at))),
    rankings: List.filled_by(hospitals, _ => best_first(edit rng, merit, 0.7)),
  }
}

// Orders the positions by their worth, plus a normal draw with this standard deviation.
fn best_first(edit rng: random.Rng, worth: [F64], deviation: F64) -> List<Int> {
  scores = worth.map(it => it + deviation * rng.normal())
  List<Int>.filled_by(worth.size, at => at).sorted_by(at => -scores[at])
}
