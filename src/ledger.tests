// A plain record of what has been entered for one round, kept by the rules in NOTES.md.
import random
import /test/support/referee { Applicant, Earlier, Entries, Placement }

// A request that changes a match. A couple's pairs begin with the hospital of `doctor`.
pub type Step =
  | put_region(id: Text, cap: Int?)
  | put_hospital(id: Text, region: Text, capacity: Int, account: Text, name: Text)
  | put_doctor(id: Text, account: Text, name: Text)
  | remove_region(id: Text)
  | remove_hospital(id: Text)
  | remove_doctor(id: Text)
  | rank_doctors(hospital: Text, doctors: List<Text>)
  | rank_hospitals(doctor: Text, hospitals: List<Text>)
  | rank_pairs(doctor: Text, pairs: List<List<Text>>)
  | name_partner(doctor: Text, partner: Text)
  | drop_partner(doctor: Text)
  | keep_for_hospital(hospital: Text)
  | keep_for_doctor(doctor: Text)
  | keep_for_couple(doctor: Text)

pub fn Step.is_keeping(self) -> Bool {
  self is :keep_for_hospital(_) | :keep_for_doctor(_) | :keep_for_couple(_)
}

pub data Hospital {
  region: Text,
  capacity: Int,
  account: Text,
  name: Text,
  ranking: List<Text>? = none,
}

pub data Doctor { account: Text, name: Text, ranking: List<Text>? = none, named: Text? = none }

// A round's entries and rankings as it closed.
pub data Closed {
  hospitals: Map<Text, Hospital> = Map(),
  doctors: Map<Text, Doctor> = Map(),
  joint_rankings: List<Applicant> = [],
}

pub data Ledger {
  caps: Map<Text, Int?> = Map(),
  hospitals: Map<Text, Hospital> = Map(),
  doctors: Map<Text, Doctor> = Map(),
  joint_rankings: List<Applicant> = [],
  removed_hospitals: Map<Text, Hospital> = Map(),  // Those that haven't come back.
  removed_doctors: Map<Text, Doctor> = Map(),
  earlier: List<Earlier>? = none,
  before: Closed = Closed {},
}

// The ledger that the next round opens with, once this one has made these placements.
pub fn Ledger.next_round(self, round: Text, placements: [Placement]) -> Ledger {
  var next = Ledger { ..self, joint_rankings: [] }, earlier: List<Earlier> = @earlier else []
  for Placement { doctor, hospital } in placements {
    earlier.push(Earlier { doctor, hospital, round })
    _ = next.doctors.swap_remove(doctor)
  }

  for _, edit hospital in next.hospitals { hospital.ranking = none }
  for id, edit doctor in next.doctors {
    doctor.ranking = none
    doctor.named = @partner_of(id)
  }

  next.earlier = earlier
  next.before = Closed { hospitals: @hospitals, doctors: @doctors, joint_rankings: @joint_rankings }
  next
}

pub fn Ledger.earlier_at(self, hospital: Str) -> List<Text> {
  (@earlier else []).filter(it => it.hospital == hospital).map(it => it.doctor).sorted()
}

pub fn Ledger.filled_in(self, region: Str) -> Int {
  (@earlier else []).count(it => @hospitals[it.hospital].region == region)
}

// Who should send this step. It's the planner for an entry that isn't there.
pub fn Ledger.sender(self, step: Step) -> Text {
  account = match step {
    :rank_doctors(id, _) | :keep_for_hospital(id) => @hospitals.get(id)?.account
    :keep_for_doctor(id) | :keep_for_couple(id) => @doctors.get(id)?.account
    :rank_hospitals(id, _) | :rank_pairs(id, _) | :name_partner(id, _) | :drop_partner(id) =>
      @doctors.get(id)?.account
    else => none
  }

  account else "planner"
}

// Takes the step if it's valid, and returns the status that the server should give it.
pub fn Ledger.apply(edit self, step: Step) -> Int {
  match step {
    :put_region(id, cap) => {
      if cap is some(total) and total < @filled_in(id) { return 409 }
      @caps[id] = cap
    }
    :put_hospital(id, region, capacity, account, name) => {
      if not @caps.has(region) { return 400 }
      filled = @earlier_at(id).size
      if filled > 0 and (capacity < filled or region != @hospitals[id].region) { return 409 }
      if @removed_hospitals.get(id) is some(was) and (was.name, was.account) != (name, account) {
        return 409
      }

      _ = @removed_hospitals.swap_remove(id)
      ranking = if @hospitals.get(id) is some(was) and was.account == account {
        was.ranking
      } else {
        none
      }

      @hospitals[id] = Hospital { region, capacity, account, name, ranking }
    }
    :put_doctor(id, account, name) => {
      if (@earlier else []).any(it => it.doctor == id) { return 409 }
      if @removed_doctors.get(id) is some(was) and (was.name, was.account) != (name, account) {
        return 409
      }

      _ = @removed_doctors.swap_remove(id)
      if @doctors.get(id)?.account != some(account) {
        if @doctors.has(id) and @partner_of(id) is some(partner) {
          @doctors[partner].ranking = none
        }

        @forget_partner(id)
        @doctors[id] = Doctor { account, name }
      }

      @doctors[id].name = name
    }
    :remove_region(id) => {
      if @hospitals.any((_, hospital) => hospital.region == id) { return 409 }
      _ = @caps.swap_remove(id) else return 404
    }
    :remove_hospital(id) => {
      if not @earlier_at(id).is_empty() { return 409 }
      @removed_hospitals[id] = @hospitals.swap_remove(id) else return 404
    }
    :remove_doctor(id) => {
      @removed_doctors[id] = @doctors.swap_remove(id) else return 404
      @forget_partner(id)
    }
    :rank_doctors(id, doctors) => {
      if not @hospitals.has(id) { return 404 }
      if not doctors.all(doctor => @doctors.has(doctor)) { return 400 }
      @hospitals[id].ranking = doctors
    }
    :rank_hospitals(id, hospitals) => {
      if not @doctors.has(id) { return 404 }
      if not hospitals.all(hospital => @hospitals.has(hospital)) { return 400 }
      @doctors[id].ranking = hospitals
    }
    :rank_pairs(id, pairs) => {
      if not @doctors.has(id) { return 404 }
      partner = @partner_of(id) else return 409
      if not pairs.all(pair => pair.all(hospital => @hospitals.has(hospital))) { return 400 }
      @drop_joint_ranking(id)
      @joint_rankings.push(Applicant { doctors: [id, partner], choices: pairs })
    }
    :name_partner(id, partner) => {
      if not @doctors.has(id) { return 404 }
      if partner == id or not @doctors.has(partner) { return 400 }
      if @doctors[id].named != some(partner) { @part(id) }
      @doctors[id].named = partner
    }
    :drop_partner(id) => {
      if not @doctors.has(id) { return 404 }
      @part(id)
    }
    :keep_for_hospital(id) => {
      if not @hospitals.has(id) { return 404 }
      was = @before.hospitals.get(id) else return 409
      if was.account != @hospitals[id].account { return 409 }
      @hospitals[id].ranking = (was.ranking else return 409).filter(doctor => @doctors.has(doctor))
    }
    :keep_for_doctor(id) => {
      if not @doctors.has(id) { return 404 }
      was = @before.doctors.get(id) else return 409
      if was.account != @doctors[id].account { return 409 }
      @doctors[id].ranking =
        (was.ranking else return 409).filter(hospital => @hospitals.has(hospital))
    }
    :keep_for_couple(id) => {
      if not @doctors.has(id) { return 404 }
      couple: List<Text> = [id, @partner_of(id) else return 409]
      was = @before.joint_rankings.first_where(it => it.doctors.sorted() == couple.sorted())
        else return 409
      readers = couple.map(doctor => @before.doctors[doctor].account)
      if not couple.all(doctor => readers.has(@doctors[doctor].account)) { return 409 }
      choices = was.choices.filter(pair => pair.all(hospital => @hospitals.has(hospital)))
      @drop_joint_ranking(id)
      @joint_rankings.push(Applicant { doctors: was.doctors, choices })
    }
  }

  if step.is_keeping() { 200 } else { 204 }
}

// The steps that would seal each ranking as it stands. A couple has one from each partner's side.
pub fn Ledger.rankings(self) -> List<Step> {
  var steps = @hospitals.filter_map((id, it) => some(Step.rank_doctors(id, try it.ranking)))
  steps.append(@doctors.filter_map((id, it) => some(Step.rank_hospitals(id, try it.ranking))))
  for Applicant { doctors, choices } in @joint_rankings {
    steps.push(:rank_pairs(doctors[0], choices))
    steps.push(:rank_pairs(doctors[1], choices.map(pair => pair.reversed())))
  }

  steps
}

fn Ledger.partner_of(self, id: Str) -> Text? {
  named = try @doctors[id].named
  if @doctors[named].named == some(id) { named } else { none }
}

fn Ledger.drop_joint_ranking(edit self, id: Text) {
  @joint_rankings.retain(couple => not couple.doctors.has(id))
}

fn Ledger.part(edit self, id: Text) {
  @drop_joint_ranking(id)
  if @partner_of(id) is some(partner) { @doctors[partner].named = none }
  @doctors[id].named = none
}

fn Ledger.forget_partner(edit self, id: Text) {
  @drop_joint_ranking(id)
  for _, edit doctor in @doctors {
    if doctor.named == some(id) { doctor.named = none }
  }
}

pub fn Ledger.entries(self) -> Entries {
  var hospitals = Map<Text, referee.Hospital>(), applicants = @joint_rankings
  for id, hospital in @hospitals {
    var ranks = Map<Text, Int>()
    for rank, doctor in hospital.ranking else [] { ranks[doctor] = rank }
    hospitals[id] = referee.Hospital { region: hospital.region, capacity: hospital.capacity, ranks }
  }

  for id, doctor in @doctors {
    if @partner_of(id) is not none { continue }
    applicants.push(Applicant {
      doctors: [id],
      choices: (doctor.ranking else []).map(hospital => [hospital]),
    })
  }

  Entries { caps: @caps, hospitals, doctors: @doctors.keys(), applicants, earlier: @earlier }
}

// ## Drawing steps

// Regions, hospitals and doctors share their ids, and one id begins another.
const region_ids: List<Text> = ["1", "10"]
const hospital_ids: List<Text> = ["1", "10", "2", "3"]
const doctor_ids: List<Text> = ["1", "10", "2", "3", "4", "5"]
pub const accounts: List<Text> = ["ann", "bo"]
const names: List<Text> = ["Lee", "Kim"]

// A whole match with two couples, and then changes of every kind, some of which are refused.
pub fn random_steps(edit rng: random.Rng) -> List<Step> {
  var steps = region_ids.map(id => put_region(edit rng, id))
  for id in hospital_ids { steps.push(put_hospital(edit rng, id)) }
  for id in doctor_ids { steps.push(put_doctor(edit rng, id)) }
  for id in hospital_ids { steps.push(:rank_doctors(id, most_of(edit rng, doctor_ids))) }

  for id in doctor_ids {
    steps.push(:rank_hospitals(id, most_of(edit rng, hospital_ids)))
  }

  var shuffled = doctor_ids
  rng.shuffle(edit shuffled)
  for couple in shuffled[..4].chunks(2) {
    steps.append(form_couple(edit rng, couple[0], couple[1]))
  }

  for _ in 0..rng.below(12) { steps.append(random_change(edit rng)) }
  steps
}

// Changes of every kind to a later round, with some more posts and latecomers. Everyone then seals,
// and some ask to keep their earlier rankings instead.
pub fn Ledger.later_steps(self, edit rng: random.Rng) -> List<Step> {
  var steps = List<Step>(), planned = copy self
  for _ in 0..rng.below(12) { steps.append(random_change(edit rng)) }
  for id in most_of(edit rng, region_ids) {
    steps.push(:put_region(id, max(@filled_in(id) + rng.below(5) - 1, 0)))
  }

  for id, hospital in @hospitals {
    capacity = max(@earlier_at(id).size + rng.below(4) - 1, 0)
    steps.push(:put_hospital(id, hospital.region, capacity, hospital.account, hospital.name))
  }

  for _ in 0..3 { steps.push(put_doctor(edit rng, "{rng.below(20)}")) }
  for step in steps { _ = planned.apply(step) }

  (hospitals, doctors) = (planned.hospitals.keys(), planned.doctors.keys())
  for id in hospitals { steps.push(:rank_doctors(id, most_of(edit rng, doctors))) }
  for id in doctors {
    steps.push(:rank_hospitals(id, most_of(edit rng, hospitals)))
    if planned.partner_of(id) is not none { steps.push(rank_pairs(edit rng, id, hospitals)) }
  }

  var keeps = hospitals.map(id => Step.keep_for_hospital(id))
  for id in doctors { keeps.append([:keep_for_doctor(id), :keep_for_couple(id)]) }
  steps.append(keeps.filter(_ => rng.below(3) == 0))
  steps
}

fn random_change(edit rng: random.Rng) -> List<Step> {
  (region, hospital) = (one_of(edit rng, region_ids), one_of(edit rng, hospital_ids))
  (doctor, other) = (one_of(edit rng, doctor_ids), one_of(edit rng, doctor_ids))
  enroll = put_doctor(edit rng, doctor)
  rank_doctors = Step.rank_doctors(hospital, most_of(edit rng, doctor_ids))
  rank_hospitals = Step.rank_hospitals(doctor, most_of(edit rng, hospital_ids))
  changes: List<List<Step>> = [
    [put_region(edit rng, region)],
    [put_hospital(edit rng, hospital)],
    [enroll],
    [:remove_region(region)],
    [:remove_hospital(hospital)],
    [:remove_doctor(doctor)],
    [:remove_hospital(hospital), put_hospital(edit rng, hospital)],
    [:remove_hospital(hospital), put_hospital(edit rng, hospital), rank_doctors],
    [:remove_hospital(hospital)] + as_everyone(put_hospital(edit rng, hospital)),
    [:remove_hospital(hospital)] + as_everyone(put_hospital(edit rng, hospital)) + [rank_doctors],
    [:remove_doctor(doctor), enroll],
    [:remove_doctor(doctor), enroll, rank_hospitals],
    [:remove_doctor(doctor)] + as_everyone(enroll),
    [:remove_doctor(doctor)] + as_everyone(enroll) + [rank_hospitals],
    [rank_doctors],
    [rank_hospitals],
    [rank_pairs(edit rng, doctor)],
    [:name_partner(doctor, other)],
    [:drop_partner(doctor)],
    [:name_partner(doctor, other), :name_partner(other, doctor)],
    form_couple(edit rng, doctor, other),
    [:keep_for_hospital(hospital), :keep_for_doctor(doctor), :keep_for_couple(doctor)],
  ]
  changes[rng.below(changes.size)]
}

fn put_region(edit rng: random.Rng, id: Text) -> Step {
  :put_region(id, if rng.below(4) == 0 { none } else { rng.below(4) })
}

fn put_hospital(edit rng: random.Rng, id: Text) -> Step {
  (account, name) = (one_of(edit rng, accounts), one_of(edit rng, names))
  :put_hospital(id, one_of(edit rng, region_ids), rng.below(4), account, name)
}

fn put_doctor(edit rng: random.Rng, id: Text) -> Step {
  :put_doctor(id, one_of(edit rng, accounts), one_of(edit rng, names))
}

// The entry under each account and name in turn. If it was removed, it's refused until it comes
// back as it was, and is edited from then on.
fn as_everyone(entry: Step) -> List<Step> {
  accounts.flat_map(account => names.map(name => match entry {
    :put_hospital(id, region, capacity, _, _) =>
      Step.put_hospital(id, region, capacity, account, name)
    :put_doctor(id, _, _) => :put_doctor(id, account, name)
    else => panic("only these have names")
  }))
}

fn form_couple(edit rng: random.Rng, one: Text, other: Text) -> List<Step> {
  [:name_partner(one, other), :name_partner(other, one), rank_pairs(edit rng, one)]
}

fn rank_pairs(edit rng: random.Rng, doctor: Text, hospitals: [Text] = hospital_ids) -> Step {
  var pairs = List<List<Text>>()
  for own in hospitals {
    for other in hospitals { pairs.push([own, other]) }
  }

  :rank_pairs(doctor, most_of(edit rng, pairs))
}

fn one_of(edit rng: random.Rng, ids: [Text]) -> Text { ids[rng.below(ids.size)] }

fn most_of<T: Copy>(edit rng: random.Rng, items: [T]) -> List<T> {
  var kept = items.filter(_ => rng.below(6) > 0)
  rng.shuffle(edit kept)
  kept
}
