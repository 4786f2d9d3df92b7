// Opening a match or its next round, and listing the matches.
import error
import json { Json }
import server/http { Created, Reply, Request, Response, SignedIn, Staff }
import server/verbs { Verbs }
import ./carrying
import ./state { Code, database, Match, Name, no_result, Stage, State }

pub fn add_routes(edit router: http.Router<Text>) {
  router.write("POST /matches", open)
  router.read("GET /matches", list)

  // This copies up to a whole match in one change, which would otherwise be stopped after a second.
  router.with(http.Options { cpu: 10s }, group => {
    group.write("POST /matches/:match_id/next-round", open_next_round)
  })
}

data NewMatch is Json { id: Code, name: Name }
data MatchSummary is Json { id: Text, name: Text, stage: Stage, follows: Text? }

fn summary(id: Str, row: Match) -> MatchSummary {
  MatchSummary { id, name: row.name, stage: row.stage, follows: row.earlier_rounds.last() }
}

fn open(planner: Staff<Text>, request: Request, new: NewMatch) -> Response {
  database.write(request, planner, (state, _) => {
    check_unused(state, new.id)
    row = Match { name: new.name }
    state.matches.insert(new.id, row)
    Created(summary(new.id, row)).respond()
  })
}

fn open_next_round(
  planner: Staff<Text>,
  request: Request,
  match_id: Str,
  new: NewMatch,
) -> Response {
  database.write(request, planner, (state, _) => {
    stage = error.found(state.stage_of(match_id))
    check_unused(state, new.id)
    if stage != :published { fail no_result(stage) }
    if state.matches.count_by(it => it.follows, match_id) > 0 {
      fail error.conflict("another round already follows this one", code: "has_next_round")
    }

    row = Match { name: new.name, earlier_rounds: state.rounds_before(match_id) + [copy match_id] }
    state.matches.insert(new.id, row)
    carrying.carry_over(edit state, match_id, new.id)
    Created(summary(new.id, row)).respond()
  })
}

fn check_unused(state: State, id: Str) {
  if state.matches.has(id) {
    fail error.conflict("another match has that id", code: "taken")
  }
}

pub data MatchList is Json { matches: List<MatchSummary> }

fn list(_: SignedIn<Text>, request: Request) -> MatchList {
  database.read(request, state => summaries(state))
}

pub fn summaries(state: State) -> MatchList {
  MatchList { matches: state.matches.all().to_list().map(((id, row)) => summary(id, row)) }
}
