// Markets for the other tests. Lists are written as words, with the most wanted first.
import random
import /test/support/city
import ./market { Applicant, Hospital, Market }

pub fn hospital(id: Str, region: Str, capacity: Size, ranking: Str) -> (Text, Hospital) {
  var ranks = Map<Text, Size>()
  for rank, doctor in ranking.words().list() { ranks[doctor] = rank }
  (id, Hospital { region, capacity, ranks })
}

pub fn single(doctor: Str, hospitals: Str) -> Applicant {
  :single(doctor, hospitals.words().map(word => copy word))
}

// A pair is written as "north+south".
pub fn couple(first: Str, second: Str, pairs: Str) -> Applicant {
  :couple(first, second, pairs.words().map(word => {
    (left, right) = word.cut('+')
    (copy left, copy (right else panic("a pair has a +")))
  }))
}

pub fn market_of(
  caps: [(Text, Size)],
  hospitals: [(Text, Hospital)],
  applicants: [Applicant],
) -> Market {
  Market { region_caps: Map.of_pairs(caps), hospitals: Map.of_pairs(hospitals), applicants }
}

// Up to four hospitals in two regions, and up to five applicants, so that they compete.
pub fn small_market(seed: Int, has_couples: Bool = true, has_caps: Bool = true) -> Market {
  var rng = random.new(seed), market = market_of([], [], []), doctors = List<Text>()
  ids = List.filled_by(2 + rng.below(3), at => "h{at}")
  pairs = ids.flat_map(left => ids.map(right => "{left}+{right}"))
  for at in 0..1 + rng.below(5) {
    doctors.push("d{at}")
    if has_couples and rng.below(3) == 0 {
      doctors.push("p{at}")
      market.applicants.push(couple("d{at}", "p{at}", most_of(edit rng, pairs)))
    } else {
      market.applicants.push(single("d{at}", most_of(edit rng, ids)))
    }
  }

  for id in ids {
    (region, capacity) = ("r{rng.below(2)}", rng.below(4))
    market.hospitals[id] = hospital(id, region, capacity, most_of(edit rng, doctors)).1
  }

  for region in ["r0", "r1"] {
    if has_caps and rng.below(3) > 0 { market.region_caps[region] = rng.below(5) }
  }

  market
}

fn most_of(edit rng: random.Rng, words: [Text]) -> Text {
  var kept = words.filter(_ => rng.below(5) > 0)
  rng.shuffle(edit kept)
  kept.join(" ")
}

pub fn city_market(shape: city.Shape, seed: Int) -> Market {
  entries = city.invent(shape, seed).entries()
  var market = market_of([], [], [])
  for id, cap in entries.caps { market.region_caps[id] = cap else continue }
  for id, entered in entries.hospitals {
    ranking = entered.ranks.keys().sorted_by(doctor => entered.ranks[doctor]).join(" ")
    market.hospitals[id] = hospital(id, entered.region, entered.capacity, ranking).1
  }

  for applicant in entries.applicants {
    (doctors, words) = (applicant.doctors, applicant.choices.map(it => it.join("+")).join(" "))
    market.applicants.push(
      if doctors is [only] { single(only, words) } else { couple(doctors[0], doctors[1], words) }
    )
  }

  market
}
