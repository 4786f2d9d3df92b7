// What every change has to obey, whichever route or job makes it. One that doesn't saves nothing.
part of state

pub State is saved_state.Stored {
  keeps_members = true
  keeps_jobs = true

  fn rules(before: State, after: State, edit tx: Tx) {
    // A new table won't compile until it's listed here, as a reminder to give it rules.
    State {
      matches: _,
      regions: _,
      hospitals: _,
      doctors: _,
      removed_hospitals: _,
      removed_doctors: _,
      partners: _,
      hospital_rankings: _,
      doctor_rankings: _,
      joint_rankings: _,
      outcomes: _,
      planner_passwords: _,
    } = after

    planned = tx.keeps_rule(
      "only a planner sets up or closes a match",
      tx.role >= planner_role or leaves_setup_alone(before, after),
    )
    proved require planned

    located = tx.keeps_rule(
      "every hospital is in one of its match's regions",
      hospitals_have_regions(before, after),
    )
    proved require located

    in_time = tx.keeps_rule(
      "entries change only while their match is open, or are carried over as it opens",
      changes_only_open_matches(before, after),
    )
    proved require in_time

    never_reassigned = tx.keeps_rule(
      "a removed id comes back only with the name and the account that it had",
      removed_ids_come_back_alike(before, after),
    )
    proved require never_reassigned

    sealed_by_owner = tx.keeps_rule(
      "a ranking is sealed by its own account, and never passes to another",
      hospitals_own_rankings(before, after, tx.user_id)
        and doctors_own_rankings(before, after, tx.user_id),
    )
    proved require sealed_by_owner

    never_dropped = tx.keeps_rule(
      "a ranking is deleted only with its entry, or when that or its partner gets a new account",
      rankings_go_only_with_accounts(before, after),
    )
    proved require never_dropped

    consented =
      tx.keeps_rule("only a doctor names their partner", couples_consent(before, after, tx))
    proved require consented

    named_knowingly = tx.keeps_rule(
      "a partner is another doctor in the match, and is named anew if they get a new account",
      partners_are_enrolled(before, after),
    )
    proved require named_knowingly

    parted_for_good = tx.keeps_rule(
      "when a couple parts, neither still names the other",
      consent_ends_with_couple(before, after),
    )
    proved require parted_for_good

    starts_afresh = tx.keeps_rule(
      "when a change of account parts a couple, neither is left with a ranking",
      new_accounts_leave_no_ranking(before, after),
    )
    proved require starts_afresh

    sealed_by_couple = tx.keeps_rule(
      "a joint ranking is sealed by its couple, and lasts as long as they do",
      couples_own_rankings(before, after, tx.user_id),
    )
    proved require sealed_by_couple

    decided_once =
      tx.keeps_rule("a match closes once, and then gets one result", moves_forward(before, after))
    proved require decided_once

    in_sequence = tx.keeps_rule(
      "a later round follows a published one, and keeps all the rounds before that",
      rounds_follow_in_order(before, after),
    )
    proved require in_sequence

    still_posted = tx.keeps_rule(
      "earlier rounds' doctors keep their hospital and its region, within both totals",
      totals_cover_earlier_rounds(before, after),
    )
    proved require still_posted

    posted_once = tx.keeps_rule(
      "a doctor who has been placed is in no later round",
      placed_doctors_stay_out(before, after),
    )
    proved require posted_once

    by_operator = tx.keeps_rule(
      "no account changes the record of planners' passwords",
      tx.user_id == ""
        or after.planner_passwords.all_changes(before.planner_passwords, (_, _, _) => false),
    )
    proved require by_operator

    // A request can break this one, and then gets 409 with the message.
    tx.guard_rule(
      "a match keeps to its quotas",
      is_within_quotas(before, after),
      message: "the match has as many of those as it can take",
    )
  }
}

// Publishing is left out, since a job does that.
fn leaves_setup_alone(before: State, after: State) -> Bool {
  after.matches.all_changes(before.matches, (_, _, new) => new?.stage == some(:published))
    and after.regions.all_changes(before.regions, (_, _, _) => false)
    and after.hospitals.all_changes(before.hospitals, (_, _, _) => false)
    and after.doctors.all_changes(before.doctors, (_, _, _) => false)
}

// Otherwise a hospital could escape its region's cap.
fn hospitals_have_regions(before: State, after: State) -> Bool {
  regions_exist = after.hospitals.all_changes(before.hospitals, (key, _, new) => {
    after.regions.has((key.0, new?.region else return true))
  })

  regions_stay = after.regions.all_changes(before.regions, (key, _, new) => {
    new is not none or after.hospitals.count_by(it => it.region, key) == 0
  })

  regions_exist and regions_stay
}

fn changes_only_open_matches(before: State, after: State) -> Bool {
  regions_in_time = after.regions.all_changes(before.regions, (key, _, new) => {
    new == before.regions.get(source_of(before, after, key) else return before.is_open(key.0))
  })

  hospitals_in_time = after.hospitals.all_changes(before.hospitals, (key, _, new) => {
    new == before.hospitals.get(source_of(before, after, key) else return before.is_open(key.0))
  })

  doctors_in_time = after.doctors.all_changes(before.doctors, (key, _, new) => {
    new == before.doctors.get(source_of(before, after, key) else return before.is_open(key.0))
  })

  partners_in_time = after.partners.all_changes(before.partners, (key, _, _) => {
    before.is_open(key.0) or is_carried_couple(before, after, key)
  })

  regions_in_time
    and hospitals_in_time
    and doctors_in_time
    and partners_in_time
    and after.joint_rankings.all_changes(
      before.joint_rankings,
      (key, _, _) => before.is_open(key.0),
    )
    and after.hospital_rankings.all_changes(
      before.hospital_rankings,
      (key, _, _) => before.is_open(key.0),
    )
    and after.doctor_rankings.all_changes(
      before.doctor_rankings,
      (key, _, _) => before.is_open(key.0),
    )
}

fn State.is_open(self, match_id: Str) -> Bool { @stage_of(match_id) == some(:open) }

// If this change opens the key's match as a later round, returns the same id in the round before.
fn source_of(before: State, after: State, key: InMatch) -> InMatch? {
  if before.matches.has(key.0) { none } else { (try after.round_before(key.0), key.1) }
}

// This change opens the doctor's round, and they have the partner that they had in the one before.
fn is_carried_couple(before: State, after: State, doctor: InMatch) -> Bool {
  source_of(before, after, doctor) is some(source)
    and before.partner_of(source) is some(partner)
    and after.partner_of(doctor) == some(partner)
}

// Otherwise a newcomer would inherit a place in other people's rankings.
fn removed_ids_come_back_alike(before: State, after: State) -> Bool {
  for_hospitals = keeps_ids(
    before,
    before.hospitals,
    after.hospitals,
    before.removed_hospitals,
    after.removed_hospitals,
    hospital => hospital.identity(),
  )
  for_doctors = keeps_ids(
    before,
    before.doctors,
    after.doctors,
    before.removed_doctors,
    after.removed_doctors,
    doctor => doctor.identity(),
  )
  for_hospitals and for_doctors
}

fn keeps_ids<Entry: Copy + Owned + Equal, By: store.Indexes<InMatch, Entry>>(
  before: State,
  was_entered: store.Table<InMatch, Entry, store.InMemory, By>,
  is_entered: store.Table<InMatch, Entry, store.InMemory, By>,
  was_removed: store.Table<InMatch, Identity>,
  is_removed: store.Table<InMatch, Identity>,
  identity: fn(Entry) -> Identity,
) -> Bool {
  come_back_alike = is_entered.all_changes(was_entered, (key, previous, new) => {
    match (previous, new) {
      (some(gone), none) => is_removed.get(key) == some(identity(gone))
      (none, some(added)) =>
        (before.last_removed(was_removed, key) else return true) == identity(added)
      else => true
    }
  })

  only_by_removal = is_removed.all_changes(was_removed, (key, _, _) => {
    was_entered.has(key) and not is_entered.has(key)
  })

  come_back_alike and only_by_removal
}

// What a change does to the account that acts for a doctor or a hospital. In every case but
// `unchanged`, whoever acts for it afterwards must inherit nothing.
type AccountChange =
  | unchanged
  | entered  // The entry is new to this round, whether a planner entered it or it was carried over.
  | removed
  | replaced  // The entry stays, under another account.

fn account_change(was: Account?, now: Account?) -> AccountChange {
  before = was else return if now is none { :unchanged } else { :entered }
  after = now else return :removed
  if before.id == after.id { :unchanged } else { :replaced }
}

fn hospital_account_change(before: State, after: State, hospital: InMatch) -> AccountChange {
  account_change(before.hospitals.get(hospital)?.account, after.hospitals.get(hospital)?.account)
}

fn doctor_account_change(before: State, after: State, doctor: InMatch) -> AccountChange {
  account_change(before.doctors.get(doctor)?.account, after.doctors.get(doctor)?.account)
}

fn hospitals_own_rankings(before: State, after: State, actor: Str) -> Bool {
  by_owner = after.hospital_rankings.all_changes(before.hospital_rankings, (key, _, new) => {
    sealed = new else return true
    sealed.owner == actor and after.hospitals.get(key)?.account.id == some(sealed.owner)
  })

  none_inherited = after.hospitals.all_changes(before.hospitals, (key, previous, new) => {
    account_change(previous?.account, new?.account) == :unchanged
      or not after.hospital_rankings.has(key)
  })

  by_owner and none_inherited
}

fn doctors_own_rankings(before: State, after: State, actor: Str) -> Bool {
  by_owner = after.doctor_rankings.all_changes(before.doctor_rankings, (key, _, new) => {
    sealed = new else return true
    sealed.owner == actor and after.acts_for(actor, key)
  })

  none_inherited = after.doctors.all_changes(before.doctors, (key, previous, new) => {
    account_change(previous?.account, new?.account) == :unchanged
      or not after.doctor_rankings.has(key)
  })

  by_owner and none_inherited
}

// This says when a ranking may go. `new_accounts_leave_no_ranking` says that a partner's has to.
fn rankings_go_only_with_accounts(before: State, after: State) -> Bool {
  of_hospitals = after.hospital_rankings.all_changes(before.hospital_rankings, (key, _, new) => {
    new is not none or hospital_account_change(before, after, key) != :unchanged
  })

  of_doctors = after.doctor_rankings.all_changes(before.doctor_rankings, (key, _, new) => {
    if new is not none or doctor_account_change(before, after, key) != :unchanged { return true }
    partner = before.partner_of(key) else return false
    doctor_account_change(before, after, (key.0, partner)) == :replaced
  })

  of_hospitals and of_doctors
}

// Either partner may part a couple. So may a planner, as by removing one of them, but only the two
// of them can make one. It then lasts into the next round.
fn couples_consent(before: State, after: State, tx: Tx) -> Bool {
  by_doctor = after.partners.all_changes(before.partners, (key, _, new) => {
    is_by_partner =
      before.partner_of(key) is some(partner) and after.acts_for(tx.user_id, (key.0, partner))
    after.acts_for(tx.user_id, key)
      or (new is none and (is_by_partner or tx.role >= planner_role))
      or is_carried_couple(before, after, key)
  })

  none_inherited = after.doctors.all_changes(before.doctors, (key, previous, new) => {
    account_change(previous?.account, new?.account) == :unchanged
      or not after.partners.has(key)
      or is_carried_couple(before, after, key)
  })

  by_doctor and none_inherited
}

// Otherwise whoever next acts for the one that I named could make us a couple.
fn partners_are_enrolled(before: State, after: State) -> Bool {
  partners_exist = after.partners.all_changes(before.partners, (key, _, new) => {
    named = new else return true
    named != key.1 and after.doctors.has((key.0, named))
  })

  partners_stay = after.doctors.all_changes(before.doctors, (key, previous, new) => {
    account_change(previous?.account, new?.account) == :unchanged
      or after.partners.count_by(it => it.named, key) == 0
      or source_of(before, after, key) is not none  // A round opens with couples' namings alone.
  })

  partners_exist and partners_stay
}

// Otherwise the one who left could make them a couple again, without the other's knowing.
fn consent_ends_with_couple(before: State, after: State) -> Bool {
  after.partners.all_changes(before.partners, (key, _, new) => {
    partner = before.partner_of(key) else return true
    new == some(partner) or after.partners.get((key.0, partner)) != some(key.1)
  })
}

// Neither chose to part, so a ranking from when they were single could post them apart.
fn new_accounts_leave_no_ranking(before: State, after: State) -> Bool {
  after.doctors.all_changes(before.doctors, (key, previous, new) => {
    if account_change(previous?.account, new?.account) != :replaced { return true }
    partner = before.partner_of(key) else return true
    not after.doctor_rankings.has(key)
      and not after.doctor_rankings.has((key.0, partner))
      and not after.joint_rankings.has(couple_key(key, partner))
  })
}

fn couples_own_rankings(before: State, after: State, actor: Str) -> Bool {
  by_couple = after.joint_rankings.all_changes(
    before.joint_rankings,
    ((match_id, first, second), _, new) => {
      is_couple = after.partner_of((match_id, first)) == some(second)
      if new is none { return not is_couple }
      is_couple
        and (after.acts_for(actor, (match_id, first)) or after.acts_for(actor, (match_id, second)))
    },
  )
  ends_with_couple = after.partners.all_changes(before.partners, (key, _, _) => {
    not after.joint_rankings.has(couple_key(key, before.partner_of(key) else return true))
  })

  by_couple and ends_with_couple
}

fn moves_forward(before: State, after: State) -> Bool {
  by_stages = after.matches.all_changes(before.matches, (id, previous, new) => {
    match (previous?.stage, new?.stage) {
      (none, some(:open)) | (some(:open), some(:open | :closed)) => true
      (some(:closed), some(:published)) => after.outcomes.has(id)
      else => false
    }
  })

  one_outcome = after.outcomes.all_changes(before.outcomes, (id, previous, _) => {
    previous is none and after.stage_of(id) == some(:published)
  })

  by_stages and one_outcome
}

// Otherwise a round could overlook the postings of an earlier one.
fn rounds_follow_in_order(before: State, after: State) -> Bool {
  after.matches.all_changes(before.matches, (id, previous, _) => {
    if previous is not none { return after.rounds_before(id) == before.rounds_before(id) }
    followed = after.round_before(id) else return true
    before.stage_of(followed) == some(:published)
      and after.rounds_before(id) == before.rounds_before(followed) + [followed]
  })
}

// A region that has been filled can't be removed, since its hospitals stay in it.
fn totals_cover_earlier_rounds(before: State, after: State) -> Bool {
  in_regions = after.regions.all_changes(before.regions, (key, _, new) => {
    before.filled_in(key) <= (new?.cap else return true)
  })

  at_hospitals = after.hospitals.all_changes(before.hospitals, (key, previous, new) => {
    filled = before.filled_at(key)
    filled == 0
      or (new is some(row) and filled <= row.capacity and previous?.region == some(row.region))
  })

  in_regions and at_hospitals
}

// A round opens with doctors of the one before, so only that one can have placed any of them.
fn placed_doctors_stay_out(before: State, after: State) -> Bool {
  none_carried = after.matches.all_changes(before.matches, (id, previous, _) => {
    if previous is not none { return true }
    followed = after.round_before(id) else return true
    before.outcomes.has(followed)
      and before.placed_in(followed).all(posting => not after.doctors.has((id, posting.doctor)))
  })

  none_entered = after.doctors.all_changes(before.doctors, (key, _, new) => {
    new is none or not before.was_placed_earlier(key)
  })

  none_carried and none_entered
}

fn is_within_quotas(before: State, after: State) -> Bool {
  State { regions, hospitals, doctors, .. } = after
  regions.all_changes(before.regions, (key, _, _) => regions.count_under(key.0) <= max_regions)
    and doctors.all_changes(
      before.doctors,
      (key, _, _) => doctors.count_under(key.0) <= max_doctors,
    )
    and hospitals.all_changes(
      before.hospitals,
      (key, _, _) => hospitals.count_under(key.0) <= max_hospitals,
    )
}
