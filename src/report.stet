// What planners are told about a result. It leaves out the ranks, which stay sealed.
import json { Json }
import ./entries { earlier_postings, is_as_entered }
import ./market { Market, Posting }
import ./outcome { Outcome }
import ./promises
import ./state { InMatch, rows_in, State }
import ./tally { Tally }

pub type Report {
  stable: Bool,
  orders_tried: Int,
  placements: List<Placement>,
  unplaced: List<Text>,
  vacancies: List<Vacancy>,
  regions: List<RegionIntake>,
  complaints: List<Complaint>,
  earlier: List<EarlierPlacement>?,  // Only a later round has this.
}

pub Report is Json

data Placement { doctor: Text, hospital: Text }
data Vacancy { hospital: Text, region: Text, posts: Int }
data Complaint { wanted: List<Placement>, ground: Text }

data EarlierPlacement { doctor: Text, hospital: Text, round: Text }
EarlierPlacement is Json { round as "match" }

data RegionIntake { id: Text, cap: Int?, placed: Int }
RegionIntake is Json { writes_null = true }

pub fn Report.new(state: State, match_id: Str, decided: Outcome) -> Report {
  claim result.stable == decided.complaints.is_empty()
  claim result.complaints.size == decided.complaints.size
  claim every at, found in decided.complaints {
    result.complaints[at].ground == found.ground.name
      and result.complaints[at].wanted == shown(found.wanted)
  }

  claim is_permutation(result.placements, shown(decided.placed))
  claim are_the_unplaced(result.unplaced, state, match_id, decided.placed)
  claim are_the_vacancies(
    result.vacancies,
    state,
    match_id,
    earlier_postings(state, match_id) + decided.placed,
  )

  in_all_rounds = state.placed_earlier(match_id) + decided.placed
  Report {
    stable: decided.is_stable(),
    orders_tried: decided.orders_tried,
    placements: placements(decided.placed).sorted_by(placement => placement.doctor),
    unplaced: unplaced(state, match_id, decided.placed),
    vacancies: vacancies(state, match_id, in_all_rounds),
    regions: intakes(state, match_id, in_all_rounds),
    complaints: decided.complaints.map(found => Complaint {
      wanted: placements(found.wanted),
      ground: found.ground.name,
    }),
    earlier: earlier_placements(state, match_id),
  }
}

// Rule 9 of NOTES.md, for the result of any closing.
pub proof fn a_claim_on_an_empty_post_has_its_vacancy(
  state: State,
  match_id: Text,
  market: Market,
  decided: Outcome,
  at: Size,
) {
  require is_as_entered(market, state, match_id), decided.keeps_promises(market)
  require at < decided.complaints.size, decided.complaints[at].ground != :outranks
  claim if Report.new(state, match_id, decided) returns report { report.lists_vacancy_for(at) }

  spec complaint = decided.complaints[at]
  prove complaint.wanted.any(new => promises.has_empty_post(market, decided.placed, new.hospital))
}

spec fn Report.lists_vacancy_for(self, complaint: Size) -> Bool {
  @complaints.get(complaint) is some(listed) and listed.wanted.any(wanted => {
    @vacancies.any(vacancy => vacancy.hospital == wanted.hospital and vacancy.posts > 0)
  })
}

spec fn shown(postings: [Posting]) -> [Placement] {
  postings.map(posting => Placement { doctor: posting.doctor, hospital: posting.hospital })
}

fn placements(postings: [Posting]) -> List<Placement> {
  postings.map(posting => Placement { doctor: posting.doctor, hospital: posting.hospital })
}

spec fn are_the_unplaced(listed: [Text], state: State, match_id: Text, placed: [Posting]) -> Bool {
  every id: Text {
    listed.has(id)
      == (state.doctors.row((match_id, id)) is not none
        and placed.all(posting => posting.doctor != id))
  }
}

fn unplaced(state: State, match_id: Str, placed: [Posting]) -> List<Text> {
  claim are_the_unplaced(result, state, match_id, placed)

  posted = Set.of(placed.map(posting => posting.doctor))
  keys = state.doctors.all().under(match_id).keys()
  prove every id: Text {
    keys.has((match_id, id)) == (state.doctors.row((match_id, id)) is not none)
  }

  enrolled = keys.map(key => key.1)
  prove every id: Text { enrolled.has(id) == keys.has((match_id, id)) }

  enrolled.filter(doctor => not posted.has(doctor))
}

// This is 0 if there's no such hospital.
spec fn empty_posts(state: State, hospital: InMatch, placed: [Posting]) -> Int {
  row = state.hospitals.row(hospital) else return 0
  row.capacity - placed.count(posting => posting.hospital == hospital.1)
}

spec fn are_the_vacancies(
  listed: [Vacancy],
  state: State,
  match_id: Text,
  placed: [Posting],
) -> Bool {
  (every vacancy in listed {
    vacancy.posts != 0 and vacancy.posts == empty_posts(state, (match_id, vacancy.hospital), placed)
  })
    and every id: Text {
      empty_posts(state, (match_id, id), placed) == 0
        or listed.any(vacancy => vacancy.hospital == id)
    }
}

fn vacancies(state: State, match_id: Str, placed: [Posting]) -> List<Vacancy> {
  claim are_the_vacancies(result, state, match_id, placed)

  filled = Tally.by_hospital(placed)
  rows_in(state.hospitals, match_id).filter_map((((_, id), hospital)) => {
    posts = hospital.capacity - filled.of(id)
    if posts == 0 { none } else { Vacancy { hospital: id, region: hospital.region, posts } }
  })
}

fn intakes(state: State, match_id: Str, placed: [Posting]) -> List<RegionIntake> {
  filled = Tally.by_region(placed)
  rows_in(state.regions, match_id)
    .map((((_, id), region)) => { RegionIntake { id, cap: region.cap, placed: filled.of(id) } })
}

fn earlier_placements(state: State, match_id: Str) -> List<EarlierPlacement>? {
  rounds = state.rounds_before(match_id)
  if rounds.is_empty() { return none }
  listed = rounds.flat_map(round => state.placed_in(round).map(posting => {
    EarlierPlacement { doctor: posting.doctor, hospital: posting.hospital, round }
  }))

  listed.sorted_by(placement => placement.doctor)
}
