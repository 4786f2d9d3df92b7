// How many doctors have been posted to each hospital, or to each region.
import ./market { Posting }

pub type Tally { counts: Map<Text, Int> }

pub fn Tally.by_hospital(postings: [Posting]) -> Tally {
  claim every id: Text {
    result.of(id) == postings.count(posting => posting.hospital == id)
  }

  count_by(postings, posting => posting.hospital)
}

pub fn Tally.by_region(postings: [Posting]) -> Tally {
  claim every id: Text {
    result.of(id) == postings.count(posting => posting.region == id)
  }

  count_by(postings, posting => posting.region)
}

pub fn Tally.of(self, id: Str) -> Int { @counts.get(id) else 0 }

fn count_by(postings: [Posting], id_of: fn(Posting) -> Text) -> Tally {
  var counts = Map<Text, Int>()
  for posting in postings { counts.increment(id_of(posting)) }

  Tally { counts }
}
