// What planners are told about a result. It leaves out the ranks, which stay sealed.
import json { Json }
import ./market { Posting }
import ./outcome { Outcome }
import ./state { State }

pub type Report {
  stable: Bool,
  orders_tried: Int,
  placements: List<Placement>,
  unplaced: List<Text>,
  vacancies: List<Vacancy>,
  regions: List<RegionIntake>,
  complaints: List<Complaint>,
}

pub Report is Json

data Placement { doctor: Text, hospital: Text }
data Vacancy { hospital: Text, region: Text, posts: Int }
data Complaint { wanted: List<Placement>, ground: Text }

data RegionIntake { id: Text, cap: Int?, placed: Int }
RegionIntake is Json { writes_null = true }

pub fn Report.new(state: State, match_id: Str, decided: Outcome) -> Report {
  claim result.stable == decided.complaints.is_empty()
  claim result.complaints.size == decided.complaints.size
  claim every at, found in decided.complaints {
    result.complaints[at].ground == found.ground.name
      and result.complaints[at].wanted == shown(found.wanted)
  }

  claim is_permutation(result.placements, shown(decided.placed))

  posted = Set.of(decided.placed.map(posting => posting.doctor))
  enrolled = state.doctors.all().under(match_id).map(row => row.key().1)
  Report {
    stable: decided.is_stable(),
    orders_tried: decided.orders_tried,
    placements: placements(decided.placed).sorted_by(placement => placement.doctor),
    unplaced: enrolled.filter(doctor => not posted.has(doctor)),
    vacancies: vacancies(state, match_id, decided.placed),
    regions: intakes(state, match_id, decided.placed),
    complaints: decided.complaints.map(found => Complaint {
      wanted: placements(found.wanted),
      ground: found.ground.name,
    }),
  }
}

spec fn shown(postings: [Posting]) -> [Placement] {
  postings.map(posting => Placement { doctor: posting.doctor, hospital: posting.hospital })
}

fn placements(postings: [Posting]) -> List<Placement> {
  postings.map(posting => Placement { doctor: posting.doctor, hospital: posting.hospital })
}

fn vacancies(state: State, match_id: Str, placed: [Posting]) -> List<Vacancy> {
  by_hospital = placed.group_by(posting => posting.hospital)
  state.hospitals.all().under(match_id).to_list().filter_map((((_, id), hospital)) => {
    posts = hospital.capacity - (by_hospital.get(id)?.size else 0)
    if posts == 0 { none } else { Vacancy { hospital: id, region: hospital.region, posts } }
  })
}

fn intakes(state: State, match_id: Str, placed: [Posting]) -> List<RegionIntake> {
  by_region = placed.group_by(posting => posting.region)
  state.regions.all().under(match_id).to_list().map((((_, id), region)) => {
    RegionIntake { id, cap: region.cap, placed: by_region.get(id)?.size else 0 }
  })
}
