// What a later round begins with.
import ./state { InMatch, State }

// Copies entries from the round before into one that has just been added.
// allow(slow-guard): it only counts rows, once for each round.
pub fn carry_over(edit state: State, previous: Str, next: Str) {
  require previous != next, has_no_entries(state, next)
  claim if succeeds {
    identical(state, State {
      ..old state,
      regions: state.regions,
      hospitals: state.hospitals,
      doctors: state.doctors,
      partners: state.partners,
    })
  }

  claim if succeeds { is_carried_over(old state, state, previous, next) }
  claim if succeeds {
    every key: InMatch {
      key.0 == next
        or (state.regions.row(key) == (old state).regions.row(key)
          and state.hospitals.row(key) == (old state).hospitals.row(key)
          and state.doctors.row(key) == (old state).doctors.row(key)
          and state.partners.row(key) == (old state).partners.row(key))
    }
  }

  copy_regions(edit state, previous, next)
  copy_hospitals(edit state, previous, next)
  copy_unplaced(edit state, previous, next)
  copy_couples(edit state, previous, next)
}

// The next round has the regions, the hospitals, the unplaced doctors and their couples.
spec fn is_carried_over(before: State, after: State, previous: Text, next: Text) -> Bool {
  before.outcomes.row(previous) is some(decided) and every id: Text {
    (from, to) = ((previous, id), (next, id))
    stays = before.doctors.row(from) is not none and decided.placed.all(it => it.doctor != id)
    after.regions.row(to) == before.regions.row(from)
      and after.hospitals.row(to) == before.hospitals.row(from)
      and after.doctors.row(to) == (if stays { before.doctors.row(from) } else { none })
      and after.partners.row(to)
        == if stays and is_in_couple(before, previous, id) {
          before.partners.row(from)
        } else {
          none
        }
  }
}

// No route writes under the id of a match that doesn't exist, but a proof starts from any rows.
fn has_no_entries(state: State, match_id: Str) -> Bool {
  state.regions.count_under(match_id) == 0
    and state.hospitals.count_under(match_id) == 0
    and state.doctors.count_under(match_id) == 0
    and state.removed_hospitals.count_under(match_id) == 0
    and state.removed_doctors.count_under(match_id) == 0
    and state.partners.count_under(match_id) == 0
    and state.hospital_rankings.count_under(match_id) == 0
    and state.doctor_rankings.count_under(match_id) == 0
    and state.joint_rankings.count_under(match_id) == 0
}

fn copy_regions(edit state: State, previous: Str, next: Str) {
  proved require every id: Text { state.regions.row((next, id)) is none }
  claim identical(state, State { ..old state, regions: state.regions })
  claim every round: Text, id: Text {
    state.regions.row((round, id))
      == (old state).regions.row((if round == next { previous } else { round }, id))
  }

  rows = state.regions.all().under(previous).to_list()
  prove every row in rows {
    row.0.0 == previous and state.regions.row(row.0) == some(row.1)
  }

  prove every id: Text {
    state.regions.row((previous, id)) is none or rows.any(row => row.0 == (previous, id))
  }

  for at, ((_, id), region) in rows {
    invariant identical(state, State { ..old state, regions: state.regions })
    invariant every key: InMatch {
      is_copied = key.0 == next and rows[..at].any(row => row.0.1 == key.1)
      state.regions.row(key)
        == (old state).regions.row(if is_copied { (copy previous, key.1) } else { key })
    }

    state.regions.insert((next, id), region)
  }
}

fn copy_hospitals(edit state: State, previous: Str, next: Str) {
  proved require every id: Text { state.hospitals.row((next, id)) is none }
  claim identical(state, State { ..old state, hospitals: state.hospitals })
  claim every round: Text, id: Text {
    state.hospitals.row((round, id))
      == (old state).hospitals.row((if round == next { previous } else { round }, id))
  }

  claim every id: Text {
    if state.hospitals.row((next, id)) is some(row) {
      state.regions.row((next, row.region)) is not none
    }
  }

  rows = state.hospitals.all().under(previous).to_list()
  prove every row in rows {
    row.0.0 == previous and state.hospitals.row(row.0) == some(row.1)
  }

  prove every id: Text {
    state.hospitals.row((previous, id)) is none or rows.any(row => row.0 == (previous, id))
  }

  for at, ((_, id), hospital) in rows {
    invariant identical(state, State { ..old state, hospitals: state.hospitals })
    invariant every key: InMatch {
      is_copied = key.0 == next and rows[..at].any(row => row.0.1 == key.1)
      state.hospitals.row(key)
        == (old state).hospitals.row(if is_copied { (copy previous, key.1) } else { key })
    }

    invariant every row in rows[..at] { state.regions.row((next, row.1.region)) is not none }

    if not state.regions.has((next, hospital.region)) { panic("every hospital has its region") }
    state.hospitals.insert((next, id), hospital)
  }
}

fn copy_unplaced(edit state: State, previous: Str, next: Str) {
  proved require every id: Text { state.doctors.row((next, id)) is none }
  claim identical(state, State { ..old state, doctors: state.doctors })
  claim state.outcomes.row(previous) is some(decided) and every round: Text, id: Text {
    is_copied = round == next and decided.placed.all(posting => posting.doctor != id)
    state.doctors.row((round, id))
      == (old state).doctors.row((if is_copied { previous } else { round }, id))
  }

  posted = Set.of(state.placed_in(previous).map(posting => posting.doctor))
  rows = state.doctors.all().under(previous).to_list()
  prove every row in rows {
    row.0.0 == previous and state.doctors.row(row.0) == some(row.1)
  }

  prove every id: Text {
    state.doctors.row((previous, id)) is none or rows.any(row => row.0 == (previous, id))
  }

  for at, ((_, id), doctor) in rows {
    invariant identical(state, State { ..old state, doctors: state.doctors })
    invariant every key: InMatch {
      is_copied =
        key.0 == next and not posted.has(key.1) and rows[..at].any(row => row.0.1 == key.1)
      state.doctors.row(key)
        == (old state).doctors.row(if is_copied { (copy previous, key.1) } else { key })
    }

    if not posted.has(id) { state.doctors.insert((next, id), doctor) }
  }
}

// A naming that wasn't returned is left behind.
fn copy_couples(edit state: State, previous: Str, next: Str) {
  proved require previous != next
  proved require every id: Text { state.partners.row((next, id)) is none }
  claim identical(state, State { ..old state, partners: state.partners })
  claim every round: Text, id: Text {
    is_copied = round == next
      and state.doctors.row((next, id)) is not none
      and is_in_couple(old state, previous, id)
    state.partners.row((round, id))
      == (old state).partners.row((if is_copied { previous } else { round }, id))
  }

  claim every id: Text {
    if state.partners.row((next, id)) is some(partner) {
      partner != id and state.doctors.row((next, partner)) is not none
    }
  }

  doctors = state.doctors.all().under(next).keys()
  prove every id: Text {
    doctors.has((next, id)) == (state.doctors.row((next, id)) is not none)
  }

  for at, (_, id) in doctors {
    invariant every key: InMatch {
      is_copied = doctors[..at].has(key) and is_in_couple(old state, previous, key.1)
      state.partners.row(key)
        == (old state).partners.row(if is_copied { (copy previous, key.1) } else { key })
    }

    partner = state.partner_of((previous, id)) else continue
    if partner == id or not state.doctors.has((next, partner)) {
      panic("a couple is two doctors, and both or neither is placed")
    }

    state.partners.insert((next, id), partner)
  }
}

spec fn is_in_couple(state: State, round: Text, doctor: Text) -> Bool {
  state.partners.row((round, doctor)) is some(named)
    and state.partners.row((round, named)) == some(doctor)
}
