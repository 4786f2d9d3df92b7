// Who holds which provisional offer, and how hospitals answer a request. Names are replaced by
// numbers here, since each pass goes through every list.
part of offers

data Post { hospital: Size, region: Size, rank: Size }

// An entry of an applicant's list whose hospitals ranked its doctors. `position` is its place in
// the whole list.
data Choice { position: Size, posts: List<Post> }

// An applicant who holds a post at a hospital, or lists it, by one of its choices.
data Candidate { rank: Size, applicant: Size, choice: Size }

// Both lists begin with the best rank.
data Hospital { capacity: Size, candidates: List<Candidate> = [], holders: List<Candidate> = [] }

data Region { cap: Size?, intake: Int = 0, hospitals: List<Size> = [] }

// For each post of a choice, whether its hospital lets its lowest-ranked doctor go to make room.
type Replacements = [Bool; 2]

// The ways to make room for a choice. Those that let the fewest doctors go come first, so that an
// empty post is used before anyone is displaced. A single doctor has no second post.
const ways_for_one: [Replacements] = [[false, false], [true, false]]
const ways_for_two: [Replacements] = [[false, false], [true, false], [false, true], [true, true]]

// Whether an applicant may take an empty post in a full region, by giving up a place there.
pub type Transfers = refused | allowed

pub type Board {
  lists: List<List<Choice>> = [],
  held: List<Size?> = [],  // For each applicant, an index into its list above.
  has_applied: List<Bool> = [],
  hospitals: List<Hospital> = [],
  regions: List<Region> = [],
}

pub fn Board.new(market: Market) -> Board {
  var board = Board {}, numbers = Map<Text, (Size, Size)>()
  summaries = market.hospitals.map((id, hospital) => (hospital.region, id, hospital.capacity))
  for region_id, members in summaries.group_by(summary => summary.0) {
    var region = Region { cap: market.region_caps.get(region_id) }
    for (_, id, capacity) in members {
      numbers[id] = (board.hospitals.size, board.regions.size)
      region.hospitals.push(board.hospitals.size)
      board.hospitals.push(Hospital { capacity })
    }

    board.regions.push(region)
  }

  for applicant in 0..market.applicants.size {
    var list = List<Choice>()
    for position in 0..market.applicants[applicant].choice_count() {
      var posts = List<Post>()
      for posting in market.postings(applicant, position) else continue {
        (hospital, region) = numbers.get(posting.hospital) else panic("every hospital has a number")
        posts.push(Post { hospital, region, rank: posting.rank })
        board.hospitals[hospital].candidates.push(Candidate {
          rank: posting.rank,
          applicant,
          choice: list.size,
        })
      }

      list.push(Choice { position, posts })
    }

    board.lists.push(list)
    board.held.push(none)
    board.has_applied.push(false)
  }

  for edit hospital in board.hospitals {
    hospital.candidates.sort_by_int(candidate => candidate.rank)
  }

  board
}

// For each applicant, the position in its list of the offer that it holds.
pub fn Board.picks(self) -> List<Size?> {
  List.filled_by(
    @held.size,
    applicant => @held[applicant].map(at => @lists[applicant][at].position),
  )
}

// How many applicants would be accepted somewhere that they prefer. Fewer is better, and
// `passed_over` is compared first.
pub data Complainants {
  passed_over: Int,  // those with any complaint but a move within a region
  in_all: Int,
}

pub Complainants is Ordered

// A move within a region is just what takes a transfer, so refusing transfers leaves those out.
pub fn Board.complainants(self) -> Complainants {
  Complainants { passed_over: @count_accepted(:refused), in_all: @count_accepted(:allowed) }
}

fn Board.count_accepted(self, transfers: Transfers) -> Int {
  var count = 0
  for applicant in 0..@held.size {
    for choice in 0..@preferred_count(applicant) {
      if @answer(applicant, choice, transfers) is not none {
        count += 1
        break
      }
    }
  }

  count
}

fn Board.preferred_count(self, applicant: Size) -> Size {
  @held[applicant] else @lists[applicant].size
}

fn Board.posts_of(self, applicant: Size) -> [Post] {
  @lists[applicant][@held[applicant] else return []].posts
}

// How the hospitals would make room for a choice, or none if they refuse it.
fn Board.answer(self, applicant: Size, choice: Size, transfers: Transfers) -> Replacements? {
  wanted = @lists[applicant][choice].posts

  // Most requests are refused for this reason, which is quick to test.
  for post in wanted {
    is_below_all = @hospitals[post.hospital].holders.last() is some(it) and it.rank < post.rank
    if is_below_all and not @has_empty_post(post, transfers) { return none }
  }

  ways = if wanted.size == 1 { ways_for_one } else { ways_for_two }
  ways.first_where(replacements => {
    @has_room(applicant, wanted, replacements, transfers)
      and @outranks(applicant, wanted, replacements)
  })
}

fn Board.has_room(
  self,
  applicant: Size,
  wanted: [Post],
  replacements: Replacements,
  transfers: Transfers,
) -> Bool {
  own = @posts_of(applicant)
  for at, post in wanted {
    if replacements[at] { continue }
    if not @has_empty_post(post, transfers) and not is_own_post(own, wanted, post) { return false }
    (hospital, region) = (@hospitals[post.hospital], @regions[post.region])
    var at_hospital: Int = hospital.holders.size, in_region = region.intake
    for left in own {
      if left.hospital == post.hospital { at_hospital -= 1 }
      if left.region == post.region { in_region -= 1 }
    }

    if at == 1 and not replacements[0] {
      if wanted[0].hospital == post.hospital { at_hospital += 1 }
      if wanted[0].region == post.region { in_region += 1 }
    }

    if at_hospital >= hospital.capacity { return false }
    if region.cap is some(cap) and in_region >= cap { return false }
  }

  true
}

fn Board.has_empty_post(self, post: Post, transfers: Transfers) -> Bool {
  hospital = @hospitals[post.hospital]
  hospital.holders.size < hospital.capacity
    and (transfers == :allowed or @regions[post.region].room() != some(0))
}

// Whether a doctor needs no empty post, because they stay, or outrank a partner who leaves.
fn is_own_post(own: [Post], wanted: [Post], new: Post) -> Bool {
  own.any(held => {
    held.hospital == new.hospital
      and (new.rank == held.rank or (new.rank < held.rank and not wanted.has(held)))
  })
}

// Whether each doctor who would be let go ranks below all of the newcomers at that hospital.
fn Board.outranks(self, applicant: Size, wanted: [Post], replacements: Replacements) -> Bool {
  if wanted is [first, second] and first.hospital == second.hospital {
    count = replacements.count(is_replaced => is_replaced)
    return @hospitals[first.hospital].holds_below(max(first.rank, second.rank), count, applicant)
  }

  for at, post in wanted {
    if replacements[at] and not @hospitals[post.hospital].holds_below(post.rank, 1, applicant) {
      return false
    }
  }

  true
}

// Whether it holds `count` doctors below this rank, apart from the applicant's own.
fn Hospital.holds_below(self, rank: Size, count: Size, applicant: Size) -> Bool {
  lowest = @holders.last_items(count + 2)  // At most two of them are the applicant's.
  lowest.count(holder => holder.rank > rank and holder.applicant != applicant) >= count
}

fn Region.room(self) -> Int? { (try @cap) - @intake }

// The applicants who have to go to make room. Two doctors who are let go may be one couple.
fn Board.losers(self, wanted: [Post], replacements: Replacements) -> List<Size> {
  var losers = List<Size>()
  for at, post in wanted {
    if not replacements[at] { continue }
    holders = @hospitals[post.hospital].holders
    is_second_here = at == 1 and replacements[0] and wanted[0].hospital == post.hospital
    losers.push_unique(holders[holders.size - if is_second_here { 2 } else { 1 }].applicant)
  }

  losers
}

fn Board.hold(edit self, applicant: Size, choice: Size) {
  @held[applicant] = choice
  for post in @lists[applicant][choice].posts {
    edit holders = @hospitals[post.hospital].holders
    at = holders.partition_point(holder => holder.rank < post.rank)
    holders.insert(at, Candidate { rank: post.rank, applicant, choice })
    @regions[post.region].intake += 1
  }
}

// Gives an empty board the offers that `picks` returned.
pub fn Board.hold_all(edit self, picks: [Size?]) {
  for applicant, pick in picks {
    position = pick else continue
    choice = @lists[applicant].find_where(it => it.position == position)
    @hold(applicant, choice else panic("a pick is one of the choices"))
  }
}

// Takes back and returns all that an applicant holds, which for a couple is both posts.
fn Board.withdraw(edit self, applicant: Size) -> List<Post> {
  posts = copy @posts_of(applicant)
  @held[applicant] = none
  for post in posts {
    @hospitals[post.hospital].holders.retain(holder => holder.applicant != applicant)
    @regions[post.region].intake -= 1
  }

  posts
}
