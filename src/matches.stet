// Opening a match, and listing the matches.
import error
import json { Json }
import server/http { Created, Reply, Request, Response, SignedIn, Staff }
import server/verbs { Verbs }
import ./state { Code, database, Match, Name, Stage, State }

pub fn add_routes(edit router: http.Router<Text>) {
  router.write("POST /matches", open)
  router.read("GET /matches", list)
}

data NewMatch is Json { id: Code, name: Name }
data MatchSummary is Json { id: Text, name: Text, stage: Stage }

fn open(planner: Staff<Text>, request: Request, new: NewMatch) -> Response {
  database.write(request, planner, (state, _) => {
    if state.matches.has(new.id) {
      fail error.conflict("another match has that id", code: "taken")
    }

    state.matches.insert(new.id, Match { name: new.name })
    Created(MatchSummary { id: new.id, name: new.name, stage: :open }).respond()
  })
}

pub data MatchList is Json { matches: List<MatchSummary> }

fn list(_: SignedIn<Text>, request: Request) -> MatchList {
  database.read(request, state => summaries(state))
}

pub fn summaries(state: State) -> MatchList {
  rows = state.matches.all().to_list()
  MatchList {
    matches: rows.map(((id, row)) => MatchSummary { id, name: row.name, stage: row.stage }),
  }
}
