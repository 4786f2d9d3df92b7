// The stability check. It looks only at the rankings and the placements, and trusts nothing that
// the search worked out.
import ./market { Market, Posting }
import ./promises {
  are_the_complaints, is_justified, is_true_complaint, is_within_caps, stands_for,
}

// Why the hospitals would accept a complainant.
pub type Ground =
  | outranks            // They hold doctors whom they ranked lower.
  | vacancy             // There's an empty post, and its region has room.
  | move_within_region  // There's an empty post in a full region, where the complainant is already.

pub data Complaint { applicant: Size, choice: Size, wanted: List<Posting>, ground: Ground }

// One complaint for each applicant who has any, about the best choice that would accept it. A move
// within a region is given only if the applicant has no other complaint.
pub fn find(market: Market, placed: [Posting]) -> List<Complaint> {
  proved require is_within_caps(market, placed)
  claim are_the_complaints(market, placed, result)

  rosters = Rosters(placed)
  var found = List<Complaint>()
  for applicant in 0..market.applicants.size {
    invariant every complaint in found {
      complaint.applicant < applicant and is_true_complaint(market, placed, complaint)
    }

    invariant found.all_distinct(complaint => complaint.applicant)

    if strongest_complaint(market, rosters, applicant) is some(complaint) { found.push(complaint) }
  }

  found
}

fn strongest_complaint(market: Market, rosters: Rosters, applicant: Size) -> Complaint? {
  require applicant < market.applicants.size
  proved require is_within_caps(market, rosters.placed)
  claim if result is some(complaint) {
    complaint.applicant == applicant and is_true_complaint(market, rosters.placed, complaint)
  }

  claim every choice in 0..market.applicants[applicant].choice_count() {
    if is_justified(market, rosters.placed, applicant, choice) {
      result is some(complaint) and stands_for(market, rosters.placed, complaint, choice)
    }
  }

  own = rosters.of_applicant(applicant)
  var best_move: Complaint? = none
  for choice in 0..market.applicants[applicant].choice_count() {
    invariant every at in 0..choice {
      not (market.postings(applicant, at) is some(earlier) and earlier == own)
    }

    invariant every at in 0..choice {
      not promises.is_passed_over(market, rosters.placed, applicant, at)
    }

    invariant every at in 0..(best_move?.choice else choice) {
      not is_justified(market, rosters.placed, applicant, at)
    }

    invariant if best_move is some(move) {
      move.applicant == applicant and is_true_complaint(market, rosters.placed, move)
    }

    wanted = market.postings(applicant, choice) else continue
    if wanted == own { break }
    if rosters.has_room(market, applicant, rosters.additions(applicant, wanted))
        and wanted.all(
          new => not rosters.needs_empty_post(applicant, wanted, new.hospital)
            or rosters.has_empty_post(market, new.hospital)
        ) {
      ground = rosters.ground(market, applicant, wanted)
      complaint = Complaint { applicant, choice, wanted, ground }
      if ground != :move_within_region { return complaint }
      if best_move is none { best_move = complaint }
    }
  }

  best_move
}

// The placements, grouped so that a question needn't read them all.
type Rosters {
  placed: [Posting],
  by_applicant: Map<Size, List<Posting>>,
  by_hospital: Map<Text, List<Posting>>,
  by_region: Map<Text, List<Posting>>,
}
  claim every id: Size {
    group(@by_applicant, id) == @placed.filter(posting => posting.applicant == id)
  }
  claim every id: Text {
    group(@by_hospital, id) == @placed.filter(posting => posting.hospital == id)
  }
  claim every id: Text {
    group(@by_region, id) == @placed.filter(posting => posting.region == id)
  }

fn group<K: Key>(groups: Map<K, List<Posting>>, key: K) -> [Posting] {
  groups.get(key) else return []
}

fn Rosters.new(placed: [Posting]) -> Rosters {
  Rosters {
    placed,
    by_applicant: placed.group_by(posting => posting.applicant),
    by_hospital: placed.group_by(posting => posting.hospital),
    by_region: placed.group_by(posting => posting.region),
  }
}

fn Rosters.of_applicant(self, applicant: Size) -> [Posting] { group(@by_applicant, applicant) }

fn lowest_rank(wanted: [Posting], hospital: Text) -> Size {
  wanted.filter(new => new.hospital == hospital).map(new => new.rank).max()
    else panic("someone wants this hospital")
}

fn Rosters.outranked(self, wanted: [Posting], hospital: Text) -> Int {
  claim result == promises.outranked(@placed, wanted, hospital)

  lowest = lowest_rank(wanted, hospital)
  group(@by_hospital, hospital).count(held => held.rank > lowest)
}

fn Rosters.others_outranked(self, applicant: Size, wanted: [Posting], hospital: Text) -> Int {
  claim result == promises.outranked(
    @placed.filter(posting => posting.applicant != applicant),
    wanted,
    hospital,
  )

  lowest = lowest_rank(wanted, hospital)
  group(@by_hospital, hospital).count(held => held.rank > lowest and held.applicant != applicant)
}

fn Rosters.additions(self, applicant: Size, wanted: [Posting]) -> List<Posting> {
  require 1 <= wanted.size <= 2
  claim result
    == promises.additions(@placed.filter(posting => posting.applicant != applicant), wanted)

  var added = List<Posting>()
  for at, new in wanted {
    replaced = wanted[..at].count(partner => partner.hospital == new.hospital)
    if @others_outranked(applicant, wanted, new.hospital) <= replaced { added.push(new) }
  }

  added
}

// Whether every cap holds once the applicant has given up its own posts and `added` have come.
fn Rosters.has_room(self, market: Market, applicant: Size, added: [Posting]) -> Bool {
  proved require is_within_caps(market, @placed)
  claim result
    == is_within_caps(market, @placed.filter(posting => posting.applicant != applicant) + added)

  spec after = @placed.filter(posting => posting.applicant != applicant) + added
  proof only_additions_break_caps(market, @placed, applicant, added)
  for at, new in added {
    invariant every earlier in added[..at] { keeps_caps_of(market, after, earlier) }

    if market.hospitals.get(new.hospital) is some(hospital) {
      if @hospital_intake(new.hospital, applicant, added) > hospital.capacity { return false }
    }

    if market.region_caps.get(new.region) is some(cap) {
      if @region_intake(new.region, applicant, added) > cap { return false }
    }
  }

  true
}

fn Rosters.hospital_intake(self, id: Text, leaving: Size, added: [Posting]) -> Int {
  spec after = @placed.filter(posting => posting.applicant != leaving) + added
  claim result == after.count(posting => posting.hospital == id)

  group(@by_hospital, id).size
    - @of_applicant(leaving).count(posting => posting.hospital == id)
    + added.count(posting => posting.hospital == id)
}

fn Rosters.region_intake(self, id: Text, leaving: Size, added: [Posting]) -> Int {
  spec after = @placed.filter(posting => posting.applicant != leaving) + added
  claim result == after.count(posting => posting.region == id)

  group(@by_region, id).size
    - @of_applicant(leaving).count(posting => posting.region == id)
    + added.count(posting => posting.region == id)
}

fn Rosters.ground(self, market: Market, applicant: Size, wanted: [Posting]) -> Ground {
  claim result == promises.ground_for(market, @placed, applicant, wanted)

  if wanted.all(new => not @needs_empty_post(applicant, wanted, new.hospital)) { return :outranks }
  is_in_full_region = wanted.any(new => {
    @needs_empty_post(applicant, wanted, new.hospital) and @is_full(market, new.region)
  })

  if is_in_full_region { :move_within_region } else { :vacancy }
}

fn Rosters.needs_empty_post(self, applicant: Size, wanted: [Posting], hospital: Text) -> Bool {
  claim result == promises.needs_empty_post(@placed, applicant, wanted, hospital)

  // A partner who stays where they are needs nobody's post.
  own = @of_applicant(applicant)
  arriving = wanted.count(new => new.hospital == hospital and not own.has(new))
  arriving > @outranked(wanted, hospital)
}

fn Rosters.has_empty_post(self, market: Market, hospital: Text) -> Bool {
  claim result == promises.has_empty_post(market, @placed, hospital)

  market.hospitals.get(hospital) is some(found)
    and group(@by_hospital, hospital).size < found.capacity
}

fn Rosters.is_full(self, market: Market, region: Text) -> Bool {
  claim result == promises.is_full(market, @placed, region)

  market.region_caps.get(region) == some(group(@by_region, region).size)
}

// The caps of this posting's hospital and region hold.
spec fn keeps_caps_of(market: Market, placed: [Posting], new: Posting) -> Bool {
  hospital_holds = if market.hospitals.get(new.hospital) is some(hospital) {
    placed.count(posting => posting.hospital == new.hospital) <= hospital.capacity
  } else {
    true
  }

  region_holds = if market.region_caps.get(new.region) is some(cap) {
    placed.count(posting => posting.region == new.region) <= cap
  } else {
    true
  }

  hospital_holds and region_holds
}

proof fn only_additions_break_caps(
  market: Market,
  placed: [Posting],
  leaving: Size,
  added: [Posting],
) {
  require is_within_caps(market, placed)

  spec after = placed.filter(posting => posting.applicant != leaving) + added
  claim is_within_caps(market, after) == every new in added { keeps_caps_of(market, after, new) }

  prove every id: Text {
    added.any(new => new.hospital == id)
      or after.count(posting => posting.hospital == id)
        <= placed.count(posting => posting.hospital == id)
  }

  prove every id: Text {
    added.any(new => new.region == id)
      or after.count(posting => posting.region == id)
        <= placed.count(posting => posting.region == id)
  }
}
