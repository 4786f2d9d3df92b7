// These tests break each rule in `State.rules` on purpose. The routes never do, so nothing else
// would notice if a rule were weakened or removed.
import ./outcome
import ./samples

// Whether the rules let an account make this edit. The account "planner" has that role.
fn is_allowed(before: State, account: Str, make_edit: fn(edit State)) -> Bool {
  role = if account == "planner" { planner_role } else { 0 }
  var after = copy before, tx = saved_state.fake_tx(account, Moment.epoch(), role)
  make_edit(edit after)
  saved_state.run_rules(before, after, edit tx)
  tx.broken_rule is none
}

fn account_of(name: Str) -> Account { Account { id: name, name } }
fn doctor(account: Str) -> Doctor { Doctor { name: "Doctor", account: account_of(account) } }

fn royal(region: Code = "city", capacity: Cap = 1) -> Hospital {
  Hospital { name: "Royal", region, capacity, account: account_of("officer") }
}

fn match_at(stage: Stage) -> State {
  var state = State {}
  state.matches.put("m", Match { name: "M", stage })
  state.regions.put(("m", "city"), Region { cap: 1 })
  state.hospitals.put(("m", "royal"), royal())
  for name in ["ann", "bo", "cy"] { state.doctors.put(("m", name), doctor(name)) }
  state.partners.put(("m", "ann"), "bo")
  state.partners.put(("m", "bo"), "ann")
  state
}

type Planning = add_match | raise_cap | add_posts | enroll | change_account

fn plan(edit state: State, step: Planning) {
  match step {
    :add_match => state.matches.put("next", Match { name: "Next" })
    :raise_cap => state.regions.put(("m", "city"), Region { cap: 2 })
    :add_posts => state.hospitals.put(("m", "royal"), royal(capacity: 2))
    :enroll => state.doctors.put(("m", "new"), doctor("ann"))
    :change_account => state.doctors.put(("m", "cy"), doctor("ann"))
  }
}

test "only a planner sets up a match" {
  (account, step) = (each("planner", "officer", "ann", ""), each(Planning.all))
  expect is_allowed(match_at(:open), account, state => plan(edit state, step))
    == (account == "planner")
}

test "not even a planner changes a match that has closed" {
  (stage, step) = (each(Stage.closed, Stage.published), each(Planning.all))
  expect is_allowed(match_at(stage), "planner", state => plan(edit state, step))
    == (step == :add_match)
}

test "no account changes the record of planners' passwords" {
  account = each("planner", "ann", "")
  expect (account == "") == is_allowed(match_at(:open), account, state => {
    state.planner_passwords.put("planner", "a hash")
  })
}

test "every hospital is in one of its match's regions" {
  before = match_at(:open)
  expect not is_allowed(before, "planner", state => state.regions.remove(("m", "city")))
  expect not is_allowed(
    before,
    "planner",
    state => state.hospitals.put(("m", "royal"), royal("moon")),
  )
}

test "a match has quotas" {
  (before, extra) = (match_at(:open), each(0, 1))
  expect (extra == 0) == is_allowed(before, "planner", state => {
    for at in 1..500 + extra { state.regions.put(("m", "{at}"), Region { cap: none }) }
  })

  expect (extra == 0) == is_allowed(before, "planner", state => {
    for at in 1..2_000 + extra { state.hospitals.put(("m", "{at}"), royal()) }
  })

  expect (extra == 0) == is_allowed(before, "planner", state => {
    for at in before.doctors.size()..20_000 + extra {
      state.doctors.put(("m", "{at}"), doctor("ann"))
    }
  })
}

test "a removal is recorded truly, and nothing else writes the record" {
  (removes, recorded) = (each(false, true), each(none, some("officer"), some("cy")))
  expect (recorded == if removes { some("officer") } else { none })
    == is_allowed(match_at(:open), "planner", state => {
      if removes { state.hospitals.remove(("m", "royal")) }
      if recorded is some(account_id) {
        state.removed_hospitals.put(("m", "royal"), Identity { name: "Royal", account_id })
      }
    })

  expect (recorded == if removes { some("cy") } else { none })
    == is_allowed(match_at(:open), "planner", state => {
      if removes { state.doctors.remove(("m", "cy")) }
      if recorded is some(account_id) {
        state.removed_doctors.put(("m", "cy"), Identity { name: "Doctor", account_id })
      }
    })
}

test "a removed id isn't forgotten, and comes back only as it was" {
  var before = match_at(:open)
  before.removed_hospitals.put(("m", "gone"), Identity { name: "Old", account_id: "ann" })
  before.removed_doctors.put(("m", "gone"), Identity { name: "Old", account_id: "ann" })
  expect not is_allowed(before, "planner", state => state.removed_hospitals.clear())
  expect not is_allowed(before, "planner", state => state.removed_doctors.clear())

  name: Name = each("Old", "New")
  account = account_of(each("ann", "bo"))
  is_alike = name == "Old" and account.id == "ann"
  expect is_alike == is_allowed(before, "planner", state => {
    state.hospitals.put(("m", "gone"), Hospital { ..royal(), name, account })
  })

  expect is_alike == is_allowed(before, "planner", state => {
    state.doctors.put(("m", "gone"), Doctor { name, account })
  })
}

type Party = hospital | single | couple

fn Party.account(self) -> Str {
  if self == :hospital { "officer" } else { "ann" }
}

fn seal(edit state: State, party: Party, owner: Str) {
  match party {
    :hospital => state.hospital_rankings.put(("m", "royal"), Private(owner, DoctorList([])))
    :single => state.doctor_rankings.put(("m", "ann"), Private(owner, HospitalList([])))
    :couple => state.joint_rankings.put(("m", "ann", "bo"), Private(owner, PairList()))
  }
}

test "a ranking is sealed only by its own account, for itself, while the match is open" {
  (party, stage) = (each(Party.all), each(Stage.all))
  (actor, owner) = (each("planner", "officer", "ann"), each("planner", "officer", "ann"))
  expect is_allowed(match_at(stage), actor, state => seal(edit state, party, owner))
    == (stage == :open and actor == party.account() and (owner == actor or party == :couple))
}

test "a ranking isn't dropped while its account stays, or kept once that has gone" {
  var before = match_at(:open)
  for party in Party.all { seal(edit before, party, party.account()) }
  expect not is_allowed(before, "planner", state => state.hospital_rankings.clear())
  expect not is_allowed(before, "planner", state => state.doctor_rankings.clear())
  expect not is_allowed(before, "planner", state => state.joint_rankings.clear())
  expect not is_allowed(before, "planner", state => state.partners.clear())
  expect not is_allowed(before, "planner", state => {
    state.hospitals.remove(("m", "royal"))
    state.removed_hospitals.put(("m", "royal"), royal().identity())
  })

  expect not is_allowed(before, "planner", state => {
    state.drop_partner(("m", "ann"))
    state.doctors.put(("m", "ann"), doctor("planner"))
  })
}

test "only a doctor names their partner, and only a couple has a joint ranking" {
  (before, actor) = (match_at(:open), each("planner", "ann", "cy"))
  expect is_allowed(before, actor, state => state.partners.put(("m", "cy"), "ann"))
    == (actor == "cy")
  expect not is_allowed(before, actor, state => {
    state.joint_rankings.put(("m", "ann", "cy"), Private(actor, PairList()))
  })
}

test "a partner is another doctor in the same match" {
  var before = match_at(:open)
  before.doctors.put(("next", "di"), doctor("di"))
  named: Code = each("ann", "cy", "di")
  expect is_allowed(before, "cy", state => state.partners.put(("m", "cy"), named))
    == (named == "ann")
}

test "when a doctor's account goes, so does consent in both directions" {
  (is_removed, drops_own, drops_partners) =
    (each(false, true), each(false, true), each(false, true))
  expect (drops_own and drops_partners) == is_allowed(match_at(:open), "planner", state => {
    state.doctors.put(("m", "bo"), doctor("cy"))
    if is_removed {
      state.doctors.remove(("m", "bo"))
      state.removed_doctors.put(("m", "bo"), doctor("bo").identity())
    }

    if drops_own { state.partners.remove(("m", "bo")) }
    if drops_partners { state.partners.remove(("m", "ann")) }
  })
}

test "a partner's own ranking goes if the other gets a new account, and only then" {
  (is_couple, is_removed, drops_ranking) = (each(false, true), each(false, true), each(false, true))
  var before = match_at(:open)
  seal(edit before, :single, "ann")
  if not is_couple { before.partners.remove(("m", "bo")) }
  expect (drops_ranking == (is_couple and not is_removed))
    == is_allowed(before, "planner", state => {
      state.partners.clear()
      state.doctors.put(("m", "bo"), doctor("cy"))
      if is_removed {
        state.doctors.remove(("m", "bo"))
        state.removed_doctors.put(("m", "bo"), doctor("bo").identity())
      }

      if drops_ranking { state.doctor_rankings.remove(("m", "ann")) }
    })
}

test "when a couple parts, consent ends in both directions" {
  (drops_anns, drops_bos) = (each(false, true), each(false, true))
  expect (drops_anns == drops_bos) == is_allowed(match_at(:open), "planner", state => {
    if drops_anns { state.partners.remove(("m", "ann")) }
    if drops_bos { state.partners.remove(("m", "bo")) }
  })

  expect not is_allowed(match_at(:open), "bo", state => state.partners.put(("m", "bo"), "cy"))
}

test "a naming is withdrawn only by its doctor, their partner or a planner" {
  var before = match_at(:open)
  before.partners.put(("m", "cy"), "ann")
  actor = each("planner", "ann", "bo", "cy")
  expect is_allowed(before, actor, state => state.drop_partner(("m", "ann"))) == (actor != "cy")
  expect is_allowed(before, actor, state => state.drop_partner(("m", "cy")))
    == (actor is "planner" | "cy")
}

test "a couple forms or parts only while the match is open" {
  stage = each(Stage.all)
  expect is_allowed(match_at(stage), "cy", state => state.partners.put(("m", "cy"), "ann"))
    == (stage == :open)
  expect is_allowed(match_at(stage), "ann", state => state.drop_partner(("m", "ann")))
    == (stage == :open)
}

fn cy_at_royal() -> Outcome {
  hospital = samples.hospital("royal", "city", 1, "cy")
  outcome.decide(samples.market_of([], [hospital], [samples.single("cy", "royal")]), 0)
}

test "a match only moves forward, and is published together with its one result" {
  (from, to, adds_result) = (each(Stage.all), each(Stage.all), each(false, true))
  var before = match_at(from)
  if from == :published {
    before.outcomes.put("m", outcome.decide(samples.market_of([], [], []), 0))
  }

  allowed = is_allowed(before, "planner", state => {
    state.matches.put("m", Match { name: "M", stage: to })
    if adds_result { state.outcomes.put("m", cy_at_royal()) }
  })

  expect allowed
    == if adds_result {
      (from, to) == (:closed, :published)
    } else {
      from == to or (from, to) == (:open, :closed)
    }
}

test "only a planner closes a match" {
  account = each("planner", "officer", "ann", "")
  expect (account == "planner") == is_allowed(match_at(:open), account, state => {
    state.matches.put("m", Match { name: "M", stage: :closed })
  })
}

test "neither a match nor its result is ever removed" {
  var before = match_at(each(Stage.all))
  expect not is_allowed(before, "planner", state => state.matches.remove("m"))

  before = match_at(:published)
  before.outcomes.put("m", outcome.decide(samples.market_of([], [], []), 0))
  expect not is_allowed(before, "planner", state => state.outcomes.remove("m"))
}

// ## Later rounds

fn published_with(decided: Outcome) -> State {
  var state = match_at(:published)
  state.outcomes.put("m", decided)
  state
}

fn nobody_placed() -> Outcome { outcome.decide(samples.market_of([], [], []), 0) }

fn add_round(edit state: State, id: Str, earlier_rounds: List<Text>) {
  state.matches.put(id, Match { name: "Next", earlier_rounds })
}

test "a round follows a published match, keeps all before that, and never changes them" {
  stage = each(Stage.all)
  var before = if stage == :published { published_with(nobody_placed()) } else { match_at(stage) }
  before.matches.put("m", Match { name: "M", stage, earlier_rounds: ["first"] })
  rounds = each("first m", "m", "other m", "first unknown").words().map(word => copy word)
  expect is_allowed(before, "planner", state => add_round(edit state, "next", rounds))
    == (stage == :published and rounds == ["first", "m"])
  expect not is_allowed(before, "planner", state => state.matches.put("m", Match {
    name: "M",
    stage,
  }))
}

test "a round opens with regions and hospitals only as they stood" {
  (cap, capacity): (Cap, Cap) = (each(1, 2), each(1, 2))
  expect (cap == 1 and capacity == 1)
    == is_allowed(published_with(nobody_placed()), "planner", state => {
      add_round(edit state, "next", ["m"])
      state.regions.put(("next", "city"), Region { cap })
      state.hospitals.put(("next", "royal"), royal(capacity: capacity))
    })
}

test "a round opens with doctors only as they stood" {
  (id, account) = (each("cy", "new"), each("cy", "ann"))
  expect (id == "cy" and account == "cy")
    == is_allowed(published_with(nobody_placed()), "planner", state => {
      add_round(edit state, "next", ["m"])
      state.doctors.put(("next", id), doctor(account))
    })
}

test "a round opens with namings only for a whole couple of the round before" {
  var before = published_with(nobody_placed())
  before.partners.put(("m", "cy"), "ann")
  namings = each("ann+bo bo+ann", "ann+bo", "cy+ann", "ann+cy cy+ann", "ann+bo bo+ann cy+ann")
  expect (namings == "ann+bo bo+ann") == is_allowed(before, "planner", state => {
    add_round(edit state, "next", ["m"])
    for name in ["ann", "bo", "cy"] { state.doctors.put(("next", name), doctor(name)) }
    for naming in namings.words() {
      (id, named) = naming.cut('+')
      state.partners.put(("next", id), Code(named else panic("a naming has a +")))
    }
  })
}

test "a couple that has parted in a later round isn't carried over again" {
  var before = match_at(:published)
  add_round(edit before, "next", ["m"])
  for name in ["ann", "bo"] { before.doctors.put(("next", name), doctor(name)) }
  expect not is_allowed(before, "planner", state => {
    state.partners.put(("next", "ann"), "bo")
    state.partners.put(("next", "bo"), "ann")
  })
}

// The open round "third". The first placed Cy at Royal, and the second placed nobody.
fn third_round() -> State {
  var state = published_with(cy_at_royal())
  state.matches.put("second", Match { name: "Next", stage: :published, earlier_rounds: ["m"] })
  state.outcomes.put("second", nobody_placed())
  add_round(edit state, "third", ["m", "second"])
  for id in ["city", "rural"] { state.regions.put(("third", id), Region { cap: 2 }) }
  state.hospitals.put(("third", "royal"), royal(capacity: 2))
  state
}

test "totals cover the earlier rounds, whose hospitals stay where they are" {
  (before, total): (State, Cap) = (third_round(), each(0, 1))
  expect (total == 1) == is_allowed(before, "planner", state => {
    state.regions.put(("third", "city"), Region { cap: total })
  })

  region: Code = each("city", "rural")
  expect (total == 1 and region == "city") == is_allowed(before, "planner", state => {
    state.hospitals.put(("third", "royal"), royal(region, total))
  })

  expect not is_allowed(before, "planner", state => {
    state.hospitals.remove(("third", "royal"))
    state.removed_hospitals.put(("third", "royal"), royal().identity())
  })
}

test "a doctor who was placed is neither carried over nor entered" {
  id = each("bo", "cy")
  expect (id == "bo") == is_allowed(published_with(cy_at_royal()), "planner", state => {
    add_round(edit state, "next", ["m"])
    state.doctors.put(("next", id), doctor(id))
  })

  expect (id == "bo")
    == is_allowed(third_round(), "planner", state => state.doctors.put(("third", id), doctor(id)))
}

test "an id that earlier rounds removed comes back only as the last of them had it" {
  var before = third_round()
  for round in ["m", "second"] {
    before.removed_hospitals.put((round, "gone"), Identity { name: "Royal", account_id: round })
    before.removed_doctors.put((round, "gone"), Identity { name: "Doctor", account_id: round })
  }

  account = each("m", "second", "another")
  expect (account == "second") == is_allowed(before, "planner", state => {
    state.hospitals.put(("third", "gone"), Hospital { ..royal(), account: account_of(account) })
  })

  expect (account == "second") == is_allowed(before, "planner", state => {
    state.doctors.put(("third", "gone"), doctor(account))
  })
}
