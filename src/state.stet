// The stored data. rules.stet has the rules that every change to it has to follow.
part rounds, rules

import error
import server/private_rows { Private }
import server/saved_state { Tx }
import server/store
import ./entries { earlier_postings }
import ./market { Posting }
import ./outcome { Outcome }
import ./packing { PackedCode }

pub const planner_role = 1

// The quotas for one match.
const max_regions = 500
const max_hospitals = 2_000
const max_doctors = 20_000

// The id that a planner gives a match, a region, a hospital or a doctor. It appears in paths. The
// type isn't called Id, because saved/ records it under this name.
pub type Code = Text
  where 1 <= it.size <= 32 and it.bytes.all(byte => byte is 'a'..='z' | '0'..='9' | '-'),
    "must be 1 to 32 lower-case letters, digits or hyphens"

pub type Name = Text
  where not it.is_blank() and it.char_count() <= 100, "must be 1 to 100 characters"

pub type Cap = Int where 0 <= it <= 1_000_000

// Rankings begin with the most wanted, and have no ties.
//
// A hospital's has two forms, since only it is long enough to be worth packing. It's stored as a
// DoctorList. Requests and replies have plain ids, so that a refusal says what's wrong with one.
pub type DoctorList = List<PackedCode> where has_no_repeats(it)
pub type SentDoctorList = List<Code> where has_no_repeats(it), "must not repeat a doctor"

pub type HospitalList = List<Code>
  where it.size <= 100 and has_no_repeats(it), "must have at most 100 hospitals, all different"

// Each pair begins with the hospital of the partner whose id is lower.
pub type PairList = List<(Text, Text)>

pub fn has_no_repeats<T: Key + Copy>(items: [T]) -> Bool { Set.of(items).size == items.size }

// A closed match is waiting for its result.
pub type Stage = open | closed | published

// One round of a year's placement.
pub data Match {
  name: Name,
  stage: Stage = :open,
  lottery_seed: Int? = none,  // It's drawn at closing, and saved so that a restart can't redraw it.
  earlier_rounds: List<Text> = [],  // From the first round to the one that this follows.
}

pub data MatchIndexes { follows: store.Index<Text> }

pub MatchIndexes is store.Indexes<Text, Match> {
  fn add_keys(edit self, _id: Text, row: Match) {
    // Two rounds that followed the same one could each place the same doctor.
    if row.earlier_rounds.last() is some(previous) { @follows.add_unique(previous) }
  }
}

pub data Region { cap: Cap? }

// Who acts for a hospital or a doctor. The name is only for show.
pub data Account { id: Text, name: Text }

pub data Hospital { name: Name, region: Code, capacity: Cap, account: Account }
pub data Doctor { name: Name, account: Account }

// Whom an id stands for. Rankings hold only ids, so a removed one mustn't pass to anyone else.
pub data Identity { name: Name, account_id: Text }

// The rules and the routes both call these two, so neither would notice a mistake in one.
pub fn Hospital.identity(self) -> Identity {
  claim result.name == @name and result.account_id == @account.id

  Identity { name: @name, account_id: @account.id }
}

pub fn Doctor.identity(self) -> Identity {
  claim result.name == @name and result.account_id == @account.id

  Identity { name: @name, account_id: @account.id }
}

// The id of a match, and that of something in it.
pub type InMatch = (Text, Text)

// The rows that a table has for one match, in the order of their ids.
pub fn rows_in<Row: Copy + Owned + Equal, By: store.Indexes<InMatch, Row>>(
  table: store.Table<InMatch, Row, store.InMemory, By>,
  match_id: Str,
) -> List<(InMatch, Row)> {
  // Each is a row of that match, and none is missed. Proofs about a whole match start from these.
  claim every row in result { row.0.0 == match_id and table.row(row.0) == some(row.1) }
  claim every id: Text {
    table.row((match_id, id)) is none or result.any(row => row.0 == (match_id, id))
  }

  table.all().under(match_id).to_list()
}

pub data HospitalIndexes { region: store.Index<InMatch>, account: store.Index<InMatch> }

pub HospitalIndexes is store.Indexes<InMatch, Hospital> {
  fn add_keys(edit self, key: InMatch, hospital: Hospital) {
    @region.add((key.0, hospital.region))
    @account.add((key.0, hospital.account.id))
  }
}

pub data DoctorIndexes { account: store.Index<InMatch> }

pub DoctorIndexes is store.Indexes<InMatch, Doctor> {
  fn add_keys(edit self, key: InMatch, doctor: Doctor) { @account.add((key.0, doctor.account.id)) }
}

pub data PartnerIndexes { named: store.Index<InMatch> }

pub PartnerIndexes is store.Indexes<InMatch, Code> {
  fn add_keys(edit self, key: InMatch, partner: Code) { @named.add((key.0, partner)) }
}

// A match, and the ids of two doctors with the lower first.
pub type CoupleKey = (Text, Text, Text)

pub fn couple_key(doctor: InMatch, partner: Str) -> CoupleKey {
  claim result == (doctor.0, doctor.1, partner) or result == (doctor.0, partner, doctor.1)

  if doctor.1 < partner { (doctor.0, doctor.1, partner) } else { (doctor.0, partner, doctor.1) }
}

pub type State {
  pub matches: store.Table<Text, Match, store.InMemory, MatchIndexes> = store.Table(),
  pub regions: store.Table<InMatch, Region> = store.Table(),
  pub hospitals: store.Table<InMatch, Hospital, store.InMemory, HospitalIndexes> = store.Table(),
  pub doctors: store.Table<InMatch, Doctor, store.InMemory, DoctorIndexes> = store.Table(),

  // Whom each id stood for when it was last removed from that round. It may have come back since.
  pub removed_hospitals: store.Table<InMatch, Identity> = store.Table(),
  pub removed_doctors: store.Table<InMatch, Identity> = store.Table(),

  // Whom each doctor has named, whether or not they've been named in return.
  pub partners: store.Table<InMatch, Code, store.InMemory, PartnerIndexes> = store.Table(),

  // A ranking's owner is the account that sealed it.
  pub hospital_rankings: store.Table<InMatch, Private<DoctorList>> = store.Table(),
  pub doctor_rankings: store.Table<InMatch, Private<HospitalList>> = store.Table(),
  pub joint_rankings: store.Table<CoupleKey, Private<PairList>> = store.Table(),

  pub outcomes: store.Table<Text, Outcome> = store.Table(),  // by match

  // By account, a hash of the password that a start last gave a planner. The library keeps its own
  // hash to itself, so this is how a later start can tell whether it has a different one.
  pub planner_passwords: store.Table<Text, Text> = store.Table(),
}

pub State is store.Tables

pub const database = saved_state.Database<State>.new()

pub fn State.stage_of(self, match_id: Str) -> Stage? {
  // The rules and the routes both call this, so neither would notice a mistake in it.
  claim result == @matches.row(match_id)?.stage

  @matches.get(match_id)?.stage
}

pub fn State.check_open(self, match_id: Str) {
  if error.found(@stage_of(match_id)) != :open {
    fail error.conflict("the match has closed", code: "closed")
  }
}

pub fn no_result(stage: Stage) -> error.Error {
  error.conflict("the match is {stage}, and has no result yet", code: "no_result")
}

// `removed` is whom an id that isn't in the match last stood for, if it was ever there.
pub fn check_same_as_removed(removed: Identity?, entering: Identity) {
  if removed is some(was) and was != entering {
    fail error.conflict("that id was removed with another name or account", code: "id_used")
  }
}

pub fn State.acts_for(self, account_id: Str, doctor: InMatch) -> Bool {
  @doctors.get(doctor) is some(row) and row.account.id == account_id
}

// Returns none unless the two have named each other.
pub fn State.partner_of(self, doctor: InMatch) -> Text? {
  claim if result is some(partner) {
    @partners.row(doctor) == some(partner) and @partners.row((doctor.0, partner)) == some(doctor.1)
  }

  named = try @partners.get(doctor)
  if try @partners.get((doctor.0, named)) == doctor.1 { named } else { none }
}

// Withdraws a doctor's naming. If that parts a couple, their partner's goes too.
pub fn State.drop_partner(edit self, doctor: InMatch) {
  named = @partners.get(doctor) else return
  if @partner_of(doctor) is not none { @partners.remove((doctor.0, named)) }
  @joint_rankings.remove(couple_key(doctor, named))
  @partners.remove(doctor)
}
