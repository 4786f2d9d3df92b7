// Markets for the other tests. Lists are written as words, with the most wanted first.
import ./market { Applicant, Hospital, Market }

pub fn hospital(id: Str, region: Str, capacity: Size, ranking: Str) -> (Text, Hospital) {
  var ranks = Map<Text, Size>()
  for rank, doctor in ranking.words().list() { ranks[doctor] = rank }
  (id, Hospital { region, capacity, ranks })
}

pub fn single(doctor: Str, hospitals: Str) -> Applicant {
  :single(doctor, hospitals.words().map(word => copy word))
}

// A pair is written as "north+south".
pub fn couple(first: Str, second: Str, pairs: Str) -> Applicant {
  :couple(first, second, pairs.words().map(word => {
    (left, right) = word.cut('+')
    (copy left, copy (right else panic("a pair has a +")))
  }))
}

pub fn market_of(
  caps: [(Text, Size)],
  hospitals: [(Text, Hospital)],
  applicants: [Applicant],
) -> Market {
  Market { region_caps: Map.of_pairs(caps), hospitals: Map.of_pairs(hospitals), applicants }
}
