// Rounds of provisional offers. They only propose, and what they end with is checked before anyone
// sees it. Names are replaced by numbers here, since each round goes through every list.
import ./market { Market }

data Post { hospital: Size, region: Size, rank: Size }

// An entry of an applicant's list whose hospitals ranked its doctors. `position` is its place in
// the whole list.
data Choice { position: Size, posts: List<Post> }

data Holder { rank: Size, applicant: Size }
data Hospital { capacity: Size, holders: List<Holder> = [] }  // best first
data Region { cap: Size?, intake: Int = 0 }

// For each post of a choice, whether its hospital lets its lowest-ranked doctor go to make room.
type Replacements = [Bool; 2]

const fewest_first: [Replacements] = [[false, false], [true, false], [false, true], [true, true]]

// Who holds which provisional offer.
pub type Board {
  lists: Frozen<List<List<Choice>>>,
  held: List<Size?>,  // For each applicant, an index into its list above.
  hospitals: List<Hospital>,
  regions: List<Region>,
}

pub fn Board.new(market: Market) -> Board {
  var numbers = Map<Text, (Size, Size)>(), region_numbers = Map<Text, Size>()
  for id, hospital in market.hospitals {
    region = copy region_numbers.get_or_insert(hospital.region, region_numbers.size)
    numbers[id] = (numbers.size, region)
  }

  var lists = List<List<Choice>>()
  for at, applicant in market.applicants {
    var list = List<Choice>()
    for position in 0..applicant.choice_count() {
      postings = market.postings(at, position) else continue
      posts = postings.map(posting => {
        (hospital, region) = numbers.get(posting.hospital) else panic("every hospital has a number")
        Post { hospital, region, rank: posting.rank }
      })

      list.push(Choice { position, posts })
    }

    lists.push(list)
  }

  Board {
    held: List<Size?>.filled(lists.size, none),
    lists: Frozen.of(lists),
    hospitals: market.hospitals.map((_, hospital) => Hospital { capacity: hospital.capacity }),
    regions: region_numbers.map((id, _) => Region { cap: market.region_caps.get(id) }),
  }
}

// For each applicant, the position in its list of the offer that it holds.
pub fn Board.picks(self) -> List<Size?> {
  List.filled_by(
    @held.size,
    applicant => @held[applicant].map(at => @lists[applicant][at].position),
  )
}

// Each applicant in turn asks for everything that it prefers to what it holds, until it's
// accepted. Whoever is displaced goes on down their own list at once. Nobody asks for a choice
// twice, so a round always ends.
pub fn Board.run_round(edit self, order: [Size]) {
  var asked = List<Size>.filled(@held.size, 0), waiting = order.reversed()
  while waiting.pop() is some(applicant) {
    while asked[applicant] < @preferred_count(applicant) {
      choice = asked[applicant]
      asked[applicant] += 1
      replacements = @answer(applicant, choice) else continue
      waiting.append(@accept(applicant, choice, replacements))
    }
  }
}

fn Board.preferred_count(self, applicant: Size) -> Size {
  @held[applicant] else @lists[applicant].size
}

fn Board.posts_of(self, applicant: Size) -> [Post] {
  @lists[applicant][@held[applicant] else return []].posts
}

// How the hospitals would make room for a choice, or none if they refuse it.
fn Board.answer(self, applicant: Size, choice: Size) -> Replacements? {
  wanted = @lists[applicant][choice].posts
  fewest_first[..1 << wanted.size].first_where(replacements => {
    @has_room(applicant, wanted, replacements) and @outranks(applicant, wanted, replacements)
  })
}

fn Board.has_room(self, applicant: Size, wanted: [Post], replacements: Replacements) -> Bool {
  own = @posts_of(applicant)
  for at, post in wanted {
    if replacements[at] { continue }
    (hospital, region) = (@hospitals[post.hospital], @regions[post.region])
    var at_hospital = hospital.holders.size - own.count(left => left.hospital == post.hospital)
    var in_region = region.intake - own.count(left => left.region == post.region)
    if at == 1 and not replacements[0] {
      if wanted[0].hospital == post.hospital { at_hospital += 1 }
      if wanted[0].region == post.region { in_region += 1 }
    }

    if at_hospital >= hospital.capacity { return false }
    if region.cap is some(cap) and in_region >= cap { return false }
  }

  true
}

// Whether each doctor who would be let go ranks below all of the newcomers at that hospital.
fn Board.outranks(self, applicant: Size, wanted: [Post], replacements: Replacements) -> Bool {
  if wanted is [first, second] and first.hospital == second.hospital {
    count = replacements.count(is_replaced => is_replaced)
    return @hospitals[first.hospital].holds_below(max(first.rank, second.rank), count, applicant)
  }

  for at, post in wanted {
    if replacements[at] and not @hospitals[post.hospital].holds_below(post.rank, 1, applicant) {
      return false
    }
  }

  true
}

// Whether it holds `count` doctors below this rank, apart from the applicant's own.
fn Hospital.holds_below(self, rank: Size, count: Size, applicant: Size) -> Bool {
  lowest = @holders.last_items(count + 2)  // At most two of them are the applicant's.
  lowest.count(holder => holder.rank > rank and holder.applicant != applicant) >= count
}

// Returns the applicants who are displaced.
fn Board.accept(
  edit self,
  applicant: Size,
  choice: Size,
  replacements: Replacements,
) -> List<Size> {
  @withdraw(applicant)
  wanted = @lists[applicant][choice].posts

  // Choose them all before withdrawing any, since two of them may be one couple.
  var displaced = List<Size>()
  for at, post in wanted {
    if not replacements[at] { continue }
    holders = @hospitals[post.hospital].holders
    is_second_here = at == 1 and replacements[0] and wanted[0].hospital == post.hospital
    displaced.push_unique(holders[holders.size - if is_second_here { 2 } else { 1 }].applicant)
  }

  for loser in displaced { @withdraw(loser) }
  for post in wanted {
    edit holders = @hospitals[post.hospital].holders
    holders.insert(holders.partition_point(holder => holder.rank < post.rank), Holder {
      rank: post.rank,
      applicant,
    })

    @regions[post.region].intake += 1
  }

  @held[applicant] = choice
  displaced
}

// Takes back all that an applicant holds, which for a couple is both posts.
fn Board.withdraw(edit self, applicant: Size) {
  choice = @held[applicant].take() else return
  for post in @lists[applicant][choice].posts {
    @hospitals[post.hospital].holders.retain(holder => holder.applicant != applicant)
    @regions[post.region].intake -= 1
  }
}
