// How a match stands to the rounds before it.
part of state

// The first round comes first. It's empty for a match that follows none, or doesn't exist.
pub fn State.rounds_before(self, match_id: Str) -> List<Text> {
  // The rules and the routes both call this, so neither would notice a mistake in it.
  claim result == (@matches.row(match_id)?.earlier_rounds else [])

  @matches.get(match_id)?.earlier_rounds else []
}

pub fn State.round_before(self, match_id: Str) -> Text? { @rounds_before(match_id).last() }

pub fn State.placed_in(self, round: Str) -> List<Posting> {
  @outcomes.read(round, decided => copy decided.placed)
    else panic("a round follows a published one")
}
