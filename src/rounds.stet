// How a match stands to the rounds before it.
part of state

// The first round comes first. It's empty for a match that follows none, or doesn't exist.
pub fn State.rounds_before(self, match_id: Str) -> List<Text> {
  // The rules and the routes both call this, so neither would notice a mistake in it.
  claim result == (@matches.row(match_id)?.earlier_rounds else [])

  @matches.get(match_id)?.earlier_rounds else []
}

pub fn State.round_before(self, match_id: Str) -> Text? { @rounds_before(match_id).last() }

pub fn State.placed_in(self, round: Str) -> List<Posting> {
  claim @outcomes.row(round) is some(decided) and result == decided.placed

  @outcomes.read(round, decided => copy decided.placed)
    else panic("a round follows a published one")
}

pub fn State.placed_earlier(self, match_id: Str) -> List<Posting> {
  claim result == earlier_postings(self, match_id)

  @rounds_before(match_id).flat_map(round => @placed_in(round))
}

// How many doctors the earlier rounds placed there.
pub fn State.filled_at(self, hospital: InMatch) -> Int {
  claim result == earlier_postings(self, hospital.0).count(it => it.hospital == hospital.1)

  @count_earlier(hospital.0, posting => posting.hospital == hospital.1)
}

pub fn State.filled_in(self, region: InMatch) -> Int {
  claim result == earlier_postings(self, region.0).count(it => it.region == region.1)

  @count_earlier(region.0, posting => posting.region == region.1)
}

pub fn State.was_placed_earlier(self, doctor: InMatch) -> Bool {
  claim result == earlier_postings(self, doctor.0).any(it => it.doctor == doctor.1)

  @count_earlier(doctor.0, posting => posting.doctor == doctor.1) > 0
}

// This runs for each entry, so it doesn't copy the postings.
fn State.count_earlier(self, match_id: Str, is_counted: fn(Posting) -> Bool) -> Int {
  var count = 0
  rounds = @rounds_before(match_id)
  for at, round in rounds {
    invariant count == entries.postings_of(self, rounds[..at]).count(is_counted)

    count += @outcomes.read(round, decided => decided.placed.count(is_counted))
      else panic("a round follows a published one")
  }

  count
}

// Whom an id stood for when it was last removed, in its own round or an earlier one. `removed` is
// the table for hospitals or the one for doctors.
pub fn State.last_removed(
  self,
  removed: store.Table<InMatch, Identity>,
  key: InMatch,
) -> Identity? {
  // The rules and the routes both call this too.
  spec so_far = @rounds_before(key.0) + [key.0]
  claim (result is none) == so_far.all(round => removed.row((round, key.1)) is none)
  claim every at, round in so_far {
    if removed.row((round, key.1)) is some(was)
        and so_far[at + 1..].all(later => removed.row((later, key.1)) is none) {
      result == some(was)
    }
  }

  if removed.has(key) { return removed.get(key) }
  rounds = @rounds_before(key.0)
  removed.get((try rounds.last_where(round => removed.has((round, key.1))), key.1))
}
