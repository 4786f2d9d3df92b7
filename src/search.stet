// Runs passes of offers until nobody has a complaint, and starts again in a new order if they loop.
// With couples or regional caps there may be no stable result, so it keeps the best that it sees.
// If that passes anyone over, it tries to mend it.
import random
import ./market { Market }
import ./offers { Board, Complainants, Cutoffs, Transfers }

const max_orders = 20
const max_passes_per_phase = 6
const max_mending_passes_per_phase = 15

// No pass of offers starts after this many steps. A clock would make the result depend on the
// machine.
const max_steps_in_all = 1_000_000_000

// Transfers often set off loops, so they wait until the offers have settled without them.
const phases: [Transfers] = [:refused, :allowed]

// `picks` has, for each applicant, a position in its list.
pub data Proposal { picks: List<Size?>, orders_tried: Int }

// The same market and seed always give the same proposal.
pub fn propose(market: Market, seed: Int, max_steps: Int = max_steps_in_all) -> Proposal {
  empty = Board(market)
  var lottery = random.new(seed), search = Search { steps_left: max_steps }, orders_tried = 0
  while orders_tried < max_orders and not search.is_over() {
    var board = copy empty
    order = board.draw_lots(edit lottery)
    for transfers in phases { search.run_phase(edit board, order, transfers) }
    orders_tried += 1
  }

  var best = search.best else panic("a pass was run")
  if best.complainants.passed_over > 0 { mend(edit best, empty, edit lottery) }
  Proposal { picks: best.picks, orders_tried }
}

// This runs even if the steps are used up, since that's when the most doctors are passed over.
fn mend(edit best: Standing, take board: Board, edit lottery: random.Rng) {
  order = board.draw_lots(edit lottery)
  board.hold_all(best.picks)
  var cutoffs = Cutoffs(board)
  for transfers in phases {
    for _ in 0..max_mending_passes_per_phase {
      cutoffs.run_pass(edit board, order, transfers)
      standing = Standing(board)
      if standing.complainants < best.complainants { best = standing }
    }
  }
}

type Search { steps_left: Int, best: Standing? = none }

fn Search.is_over(self) -> Bool {
  @best is some(best) and (best.complainants.in_all == 0 or @steps_left <= 0)
}

// Runs passes until one ends as an earlier one did.
fn Search.run_phase(edit self, edit board: Board, order: [Size], transfers: Transfers) {
  var seen = List<List<Size?>>()
  while seen.size < max_passes_per_phase and not @is_over() {
    @steps_left -= board.run_pass(order, transfers)
    standing = Standing(board)
    if seen.has(standing.picks) { return }
    seen.push(standing.picks)
    if @best is some(best) and best.complainants <= standing.complainants { continue }
    @best = standing
  }
}

// How things stand after a pass.
type Standing { picks: List<Size?>, complainants: Complainants }

fn Standing.new(board: Board) -> Standing {
  Standing { picks: board.picks(), complainants: board.complainants() }
}
