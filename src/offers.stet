// Passes of provisional offers, after Roth and Peranson. SPEC.md calls them rounds, but here a
// round is one of a year's matches. They only propose, and what they end with is checked before
// anyone sees it.
part board, cutoffs

import random
import ./market { Market }

// Offers that keep giving an applicant the same choice are in a loop, which a pass cuts here.
const max_repeats = 30

// How often in a pass a couple may leave one pair for a better one. That cuts most loops sooner,
// and at a point where the couple still has posts.
const max_moves_up = 2

// Where most applicants are couples, each move sets off more than one other. So after this many
// steps a pass leaves emptied posts for the next one.
const max_steps_per_pass = 300_000_000

// Returns an order for the applicants, and draws the order in which a region's hospitals are asked
// to use a place that has come free.
pub fn Board.draw_lots(edit self, edit lottery: random.Rng) -> List<Size> {
  for edit region in @regions { lottery.shuffle(edit region.hospitals) }
  var order = List<Size>.filled_by(@lists.size, applicant => applicant)
  lottery.shuffle(edit order)
  order
}

// Each applicant in turn takes the best choice that will have it, and all that follows from that
// is settled before the next one's turn. Returns its steps, which are the list entries it read.
pub fn Board.run_pass(
  edit self,
  order: [Size],
  transfers: Transfers,
  max_steps: Int = max_steps_per_pass,
) -> ignorable Int {
  var pass = Pass { max_steps }
  for applicant in order {
    @has_applied[applicant] = true
    pass.apply(edit self, applicant, transfers)
    pass.settle(edit self)
  }

  pass.steps
}

// One pass through all the applicants.
type Pass {
  max_steps: Int,
  steps: Int = 0,
  acceptances: Map<(Size, Size), Int> = Map(),  // by applicant and choice
  moves_up: Map<Size, Int> = Map(),             // by couple
  displaced: List<Size> = [],
  hospitals_to_fill: List<Size> = [],
  regions_to_fill: List<Size> = [],
}

// Empty posts go to their best candidates before the displaced look for new ones. Otherwise the
// displaced take posts that they're about to lose, and a large match never settles.
fn Pass.settle(edit self, edit board: Board) {
  loop {
    if @hospitals_to_fill.pop() is some(hospital) {
      @recruit(edit board, hospital)
    } else if @regions_to_fill.pop() is some(region) {
      for hospital in copy board.regions[region].hospitals {
        if board.regions[region].room() == some(0) { break }
        @recruit(edit board, hospital)
      }
    } else if @displaced.pop() is some(applicant) {
      @apply(edit board, applicant, :refused)
    } else {
      return
    }
  }
}

// The applicant goes down its list, as far as what it holds, until it's accepted.
fn Pass.apply(edit self, edit board: Board, applicant: Size, transfers: Transfers) {
  for choice in 0..board.preferred_count(applicant) {
    @steps += 1
    if @offer(board, applicant, choice, transfers) is some(replacements) {
      return @accept(edit board, applicant, choice, replacements)
    }
  }
}

// The hospital calls the best candidate that it would take and who would come. It leaves out those
// who haven't applied yet, or the result would favor the hospitals' wishes over the doctors'.
fn Pass.recruit(edit self, edit board: Board, hospital: Size) {
  if @steps >= @max_steps { return }
  candidates = board.hospitals[hospital].candidates
  best = candidates.find_where(candidate => {
    board.has_applied[candidate.applicant]
      and candidate.choice < board.preferred_count(candidate.applicant)
      and @offer(board, candidate.applicant, candidate.choice, :refused) is not none
  })

  @steps += best else candidates.size
  applicant = candidates[best else return].applicant
  @hospitals_to_fill.push_unique(hospital)
  @apply(edit board, applicant, :refused)
}

fn Pass.offer(
  self,
  board: Board,
  applicant: Size,
  choice: Size,
  transfers: Transfers,
) -> Replacements? {
  replacements = try board.answer(applicant, choice, transfers)
  if @acceptances.get((applicant, choice)) == some(max_repeats) { return none }
  if board.held[applicant] is not none and @moves_up.get(applicant) == some(max_moves_up) {
    return none
  }

  replacements
}

fn Pass.accept(
  edit self,
  edit board: Board,
  applicant: Size,
  choice: Size,
  replacements: Replacements,
) {
  wanted = copy board.lists[applicant][choice].posts
  var vacated = board.withdraw(applicant)
  if vacated.size == 2 { @moves_up.increment(applicant) }
  for loser in board.losers(wanted, replacements) {
    vacated.append(board.withdraw(loser))
    @displaced.push(loser)
  }

  board.hold(applicant, choice)
  @acceptances.increment((applicant, choice))

  for at, post in wanted {
    if replacements[at] {
      refilled = vacated.find_where(left => left.hospital == post.hospital)
      _ = vacated.remove(refilled else panic("a replaced doctor leaves a post"))
    } else {
      @hospitals_to_fill.push_unique(post.hospital)  // A better candidate may want that post.
    }
  }

  for post in vacated {
    @hospitals_to_fill.push_unique(post.hospital)

    // A region that already had room for a couple was keeping nobody out.
    if board.regions[post.region].room() is some(room) and room < vacated.size + 2 {
      @regions_to_fill.push_unique(post.region)
    }
  }
}
