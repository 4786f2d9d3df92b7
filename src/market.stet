// All that a match is worked out from: the caps, and everyone's rankings. In a later round each
// cap is what the earlier ones have left, and their doctors aren't here to complain or be replaced.

pub data Hospital {
  region: Text,
  capacity: Size,
  ranks: Map<Text, Size>,  // By doctor, for those who ask for it and whom it accepts. 0 is best.
}

// A couple applies as one. Both lists begin with the most wanted.
pub type Applicant =
  | single(doctor: Text, hospitals: List<Text>)
  | couple(first: Text, second: Text, pairs: List<(Text, Text)>)

pub data Market {
  region_caps: Map<Text, Size>,  // A region that isn't here has no cap.
  hospitals: Map<Text, Hospital>,
  applicants: List<Applicant>,
}

// One doctor at one hospital. `applicant` is a position in the market's applicants.
pub data Posting { applicant: Size, doctor: Text, hospital: Text, region: Text, rank: Size }

pub fn Applicant.choice_count(self) -> Size {
  match self {
    :single(_, hospitals) => hospitals.size
    :couple(_, _, pairs) => pairs.size
  }
}

// The doctor under whose id it applies.
pub spec fn Applicant.lead(self) -> Text {
  match self {
    :single(doctor, _) | :couple(doctor, _, _) => doctor
  }
}

pub spec fn Applicant.includes(self, doctor: Text) -> Bool {
  match self {
    :single(only, _) => doctor == only
    :couple(first, second, _) => doctor == first or doctor == second
  }
}

// One of its choices would put this doctor at this hospital.
pub spec fn Applicant.asks_for(self, doctor: Text, hospital: Text) -> Bool {
  match self {
    :single(only, hospitals) => doctor == only and hospitals.has(hospital)
    :couple(first, second, pairs) => pairs.any(pair => {
      (doctor == first and hospital == pair.0) or (doctor == second and hospital == pair.1)
    })
  }
}

// Nobody applies twice, as both a single and a partner, or as their own partner.
pub spec fn has_each_doctor_once(applicants: [Applicant]) -> Bool {
  (every applicant in applicants {
    not (applicant is :couple(first, second, _) and first == second)
  })
    and every at, applicant in applicants {
      every earlier in applicants[..at] {
        every doctor: Text {
          not (applicant.includes(doctor) and earlier.includes(doctor))
        }
      }
    }
}

// Returns none if the hospital didn't rank the doctor, or has left the match.
fn Market.posting(self, applicant: Size, doctor: Str, hospital: Str) -> Posting? {
  found = try @hospitals.get(hospital)
  Posting { applicant, doctor, hospital, region: found.region, rank: try found.ranks.get(doctor) }
}

// The one or two postings that an entry of an applicant's list asks for. Returns none if there's
// no such entry, or a hospital in it would never accept its doctor.
pub fn Market.postings(self, applicant: Size, choice: Size) -> List<Posting>? {
  // The stability check and its definition both call this, so neither would notice a lost entry.
  claim if result is not none { choice < @applicants[applicant].choice_count() }
  claim if @applicants.get(applicant) is some(:single(doctor, hospitals))
      and choice < hospitals.size {
    (result is not none) == @has_ranked(hospitals[choice], doctor)
      and if result is some(wanted) {
        wanted is [only] and only.doctor == doctor and only.hospital == hospitals[choice]
      }
  }

  claim if @applicants.get(applicant) is some(:couple(first, second, pairs))
      and choice < pairs.size {
    (result is not none)
        == (@has_ranked(pairs[choice].0, first) and @has_ranked(pairs[choice].1, second))
      and if result is some(wanted) {
        wanted is [one, other]
          and (one.doctor, other.doctor) == (first, second)
          and (one.hospital, other.hospital) == pairs[choice]
      }
  }

  match try @applicants.get(applicant) {
    :single(doctor, hospitals) => [try @posting(applicant, doctor, try hospitals.get(choice))]
    :couple(first, second, pairs) => {
      pair = try pairs.get(choice)
      [try @posting(applicant, first, pair.0), try @posting(applicant, second, pair.1)]
    }
  }
}

spec fn Market.has_ranked(self, hospital: Str, doctor: Str) -> Bool {
  @hospitals.get(hospital) is some(found) and found.ranks.has(doctor)
}
