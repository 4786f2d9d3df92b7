// Passes that mend a result in which doctors were passed over. Each hospital has a cutoff in its
// ranking, and takes nobody below that, even for an empty post. If everyone holds the best choice
// that the cutoffs admit, nobody outranks anyone.
//
// Ordinary offers refill each post as it empties, and at large hospitals that sets off more moves
// than it settles. Here all displacing comes before any refilling, and each can go only one way.
part of offers

// A hospital's depth is how many places at the top of its ranking it admits. Ranks count from 0, so
// it admits those that are less than its depth.
pub type Cutoffs { depths: List<Size> }

// Each hospital begins by admitting down to the lowest doctor that it holds.
pub fn Cutoffs.new(board: Board) -> Cutoffs {
  Cutoffs { depths: board.hospitals.map(it => it.holders.last().map(last => last.rank + 1) else 0) }
}

pub fn Cutoffs.run_pass(edit self, edit board: Board, order: [Size], transfers: Transfers) {
  // At first each hospital of a full region keeps to the share that it has. Otherwise a popular one
  // loses places to the others, and everyone there then wants to move to its empty posts.
  capacities = board.hospitals.map(hospital => hospital.capacity)
  for region in board.regions {
    if region.room() != some(0) { continue }
    for at in region.hospitals {
      board.hospitals[at].capacity = board.hospitals[at].holders.size
    }
  }

  @displace(edit board, order)
  @refill(edit board, :refused)

  for at, capacity in capacities { board.hospitals[at].capacity = capacity }
  @refill(edit board, transfers)
}

fn Cutoffs.admit(self, wanted: [Post]) -> Bool {
  wanted.all(post => post.rank < @depths[post.hospital])
}

// Everyone takes the best choice that admits them, and a hospital that's then over a cap cuts its
// depth to leave out its lowest doctor. This ends because depths only shrink.
fn Cutoffs.displace(edit self, edit board: Board, order: [Size]) {
  var waiting = order.reversed()
  while waiting.pop() is some(applicant) {
    preferred = board.lists[applicant][..board.preferred_count(applicant)]
    choice = preferred.find_where(it => @admit(it.posts)) else continue
    _ = board.withdraw(applicant)
    board.hold(applicant, choice)
    for post in copy board.posts_of(applicant) {
      while board.held[applicant] is not none and board.room_at(post.hospital, post.region) < 0 {
        lowest = board.hospitals[post.hospital].holders.last() else panic("it holds the applicant")
        @depths[post.hospital] = lowest.rank
        waiting.push(lowest.applicant)
        _ = board.withdraw(lowest.applicant)
      }
    }
  }
}

// Fills empty posts without displacing anyone. This ends because applicants only move up their
// lists.
fn Cutoffs.refill(edit self, edit board: Board, transfers: Transfers) {
  var has_moved = true
  while has_moved {
    has_moved = false
    for region in 0..board.regions.size {
      for hospital in copy board.regions[region].hospitals {
        while @admit_next(edit board, hospital, region, transfers) { has_moved = true }
      }
    }
  }
}

// Extends a hospital's depth to the next candidate who would come, and returns whether they did.
fn Cutoffs.admit_next(
  edit self,
  edit board: Board,
  hospital: Size,
  region: Size,
  transfers: Transfers,
) -> Bool {
  start = board.hospitals[hospital].candidates.partition_point(it => it.rank < @depths[hospital])
  for at in start..board.hospitals[hospital].candidates.size {
    Candidate { rank, applicant, choice } = board.hospitals[hospital].candidates[at]
    @depths[hospital] = rank + 1
    if choice >= board.preferred_count(applicant) { continue }
    wanted = board.lists[applicant][choice].posts
    if not @admit(wanted) { continue }
    if board.has_room(applicant, wanted, [false, false], transfers) {
      _ = board.withdraw(applicant)
      board.hold(applicant, choice)
      return true
    }

    // If there's room here, it's a couple that lacks a second post, and it waits for the next
    // pass.
    if board.room_at(hospital, region) == 0 {
      @depths[hospital] = rank
      return false
    }
  }

  false
}

// How many more doctors a hospital can take, within its own cap and its region's.
fn Board.room_at(self, hospital: Size, region: Size) -> Int {
  posts = @hospitals[hospital].capacity - @hospitals[hospital].holders.size
  min(posts, @regions[region].room() else posts)
}
