// An invented match. nation.stet and city.stet invent them, and trial.stet closes one on the
// server.
import ./referee { Applicant, Entries }

// Every id here is a number, and the hospitals are dealt to the regions in turn. `listed_by` has
// the doctors who asked for each hospital.
pub data Country {
  doctors: Size,
  caps: List<Int?>,
  capacity: Int,
  applicants: List<Applicant>,
  listed_by: List<Set<Int>>,
  rankings: List<List<Int>>,
}

// Every id is as long as the limits allow, since those take the most memory.
pub fn long_id(number: Int) -> Text { number.zero_pad(32) }

pub fn long_ids(numbers: [Int]) -> List<Text> { numbers.map(long_id) }

// What the referee is told was sent. To save memory, this leaves out the ranks of doctors who
// didn't ask for the hospital.
pub fn Country.entries(self) -> Entries {
  var caps = Map<Text, Int?>(), hospitals = Map<Text, referee.Hospital>()
  for region, cap in @caps { caps[long_id(region)] = cap }
  for id, ranking in @rankings {
    var ranks = Map<Text, Int>()
    for rank, doctor in ranking {
      if @listed_by[id].has(doctor) { ranks[long_id(doctor)] = rank }
    }

    hospitals[long_id(id)] = referee.Hospital {
      region: long_id(id % @caps.size),
      capacity: @capacity,
      ranks,
    }
  }

  doctors = List.filled_by(@doctors, long_id)
  Entries { caps, hospitals, doctors, applicants: @applicants }
}
