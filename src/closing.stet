// Closing a match freezes its entries and saves a job, which works out the result and publishes it.
import cores
import error
import json { Json }
import tasks
import server/http { Accepted, Reply, Request, Response, Staff }
import server/jobs { Queue }
import server/rules
import server/saved_state { Tx }
import server/verbs { Verbs }
import ./entries { earlier_postings, is_as_entered }
import ./market { Market, Posting }
import ./outcome { Outcome }
import ./state { database, Stage, State }
import ./unsealing

// Each job holds the id of a closed match.
data Closings {}
Closings is jobs.Queue { name = "closings" }

// The search limits its own work, and a closed match has to get its result in the end.
const job_options = jobs.Options {
  give_up: :not_ever,
  max_concurrent: 1,
  try_timeout: 2h,
  limits: tasks.Limits { cpu: :total(2h) },
}

pub fn add_routes(edit router: http.Router<Text>) {
  router.write("POST /matches/:match_id/close", close)
  router.background(() => run_closings())
}

// The wait after a failed try outlasts a restart, which may have brought the memory that it lacked.
fn run_closings() {
  database.change(rules.no_caller(), (_, tx) => {
    tx.allow_when_full()
    Closings {}.retry_all_now(edit tx)
  })

  Closings {}.run(database, :exact, work_out, publish, job_options)
}

data Progress is Json { stage: Stage, follows: Text? }

fn close(planner: Staff<Text>, request: Request, match_id: Str) -> Response {
  database.write(request, planner, (state, tx) => {
    state.check_open(match_id)
    seed = Random.below(1 << 52)
    _ = state.matches.update(match_id, row => {
      row.stage = :closed
      row.lottery_seed = seed
    })

    Closings {}.add(edit tx, match_id, match_id)
    Accepted(Progress { stage: :closed, follows: state.round_before(match_id) }).respond()
  })
}

fn work_out(job: jobs.Job<Text>) -> Outcome { outcome_of(database.state(), job.value) }

fn outcome_of(state: State, match_id: Str) -> Outcome {
  claim if succeeds {
    any market: Market {
      is_as_entered(market, state, match_id) and result.keeps_promises(market)
    }
  }

  claim if succeeds { has_no_second_post(state, match_id, result.placed) }
  claim if succeeds { keeps_totals(state, match_id, result.placed) }

  seed = state.matches.get(match_id)?.lottery_seed else panic("closing draws a seed")

  // These are apart because work that reads the store can't move to a helper thread.
  market = cores.compute(() => Frozen.of(unsealing.market_for(state, match_id)))
    else fail error.stopped("the closing was interrupted")
  decided = cores.compute(() => outcome.decide(market, seed))
    else fail error.stopped("the closing was interrupted")
  if not are_all_new(state, match_id, decided.placed) {
    panic("the rules keep placed doctors out of later rounds")
  }

  decided
}

fn are_all_new(state: State, match_id: Str, placed: [Posting]) -> Bool {
  claim result == has_no_second_post(state, match_id, placed)

  posted = Set.of(state.placed_earlier(match_id).map(posting => posting.doctor))
  placed.all(posting => not posted.has(posting.doctor))
}

// Rule 2 of NOTES.md, between this round and the earlier ones.
spec fn has_no_second_post(state: State, match_id: Text, placed: [Posting]) -> Bool {
  every posting in placed {
    earlier_postings(state, match_id).all(earlier => earlier.doctor != posting.doctor)
  }
}

// Rule 3, in terms of the totals that planners entered, and not of what the market was given.
spec fn keeps_totals(state: State, match_id: Text, placed: [Posting]) -> Bool {
  in_all_rounds = earlier_postings(state, match_id) + placed
  (every id: Text {
    if state.hospitals.row((match_id, id)) is some(hospital) {
      in_all_rounds.count(posting => posting.hospital == id) <= hospital.capacity
    }
  })
    and every id: Text {
      if state.regions.row((match_id, id))?.cap is some(cap) {
        in_all_rounds.count(posting => posting.region == id) <= cap
      }
    }
}

fn publish(edit state: State, edit _tx: Tx, match_id: Text, decided: Outcome) {
  claim state.outcomes.row(match_id) == some(decided)

  if state.stage_of(match_id) != some(:closed) { panic("only a closed match has a job") }
  state.outcomes.insert(match_id, decided)
  _ = state.matches.update(match_id, row => { row.stage = :published })
}
