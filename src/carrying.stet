// What a later round begins with.
import server/store
import ./state { InMatch, rows_in, State }

// Copies entries from the round before into one that has just been added.
// allow(slow-guard): it only counts rows, once for each round.
pub fn carry_over(edit state: State, previous: Str, next: Str) {
  require previous != next, has_no_entries(state, next)
  claim if succeeds {
    identical(state, State {
      ..old state,
      regions: state.regions,
      hospitals: state.hospitals,
      doctors: state.doctors,
      partners: state.partners,
    })
  }

  claim if succeeds { is_carried_over(old state, state, previous, next) }
  claim if succeeds {
    every key: InMatch {
      key.0 == next
        or (state.regions.row(key) == (old state).regions.row(key)
          and state.hospitals.row(key) == (old state).hospitals.row(key)
          and state.doctors.row(key) == (old state).doctors.row(key)
          and state.partners.row(key) == (old state).partners.row(key))
    }
  }

  posted = Set.of(state.placed_in(previous).map(posting => posting.doctor))
  copy_rows(edit state.regions, previous, next, except: Set())
  copy_rows(edit state.hospitals, previous, next, except: Set())
  copy_rows(edit state.doctors, previous, next, except: posted)
  if not has_every_region(state, next) { panic("every hospital has its region") }
  copy_couples(edit state, previous, next)
}

// The next round has the regions, the hospitals, the unplaced doctors and their couples.
spec fn is_carried_over(before: State, after: State, previous: Text, next: Text) -> Bool {
  before.outcomes.row(previous) is some(decided) and every id: Text {
    (from, to) = ((previous, id), (next, id))
    stays = before.doctors.row(from) is not none and decided.placed.all(it => it.doctor != id)
    after.regions.row(to) == before.regions.row(from)
      and after.hospitals.row(to) == before.hospitals.row(from)
      and after.doctors.row(to) == (if stays { before.doctors.row(from) } else { none })
      and after.partners.row(to)
        == if stays and is_in_couple(before, previous, id) {
          before.partners.row(from)
        } else {
          none
        }
  }
}

// No route writes under the id of a match that doesn't exist, but a proof starts from any rows.
fn has_no_entries(state: State, match_id: Str) -> Bool {
  state.regions.count_under(match_id) == 0
    and state.hospitals.count_under(match_id) == 0
    and state.doctors.count_under(match_id) == 0
    and state.removed_hospitals.count_under(match_id) == 0
    and state.removed_doctors.count_under(match_id) == 0
    and state.partners.count_under(match_id) == 0
    and state.hospital_rankings.count_under(match_id) == 0
    and state.doctor_rankings.count_under(match_id) == 0
    and state.joint_rankings.count_under(match_id) == 0
}

// Gives the next round a copy of each row of the previous one, except those with these ids.
fn copy_rows<Row: Copy + Owned + Equal, By: store.Indexes<InMatch, Row>>(
  edit table: store.Table<InMatch, Row, store.InMemory, By>,
  previous: Str,
  next: Str,
  except: Set<Text>,
) {
  proved require every id: Text { table.row((next, id)) is none }
  claim every round: Text, id: Text {
    is_copied = round == next and not except.has(id)
    table.row((round, id)) == (old table).row((if is_copied { previous } else { round }, id))
  }

  rows = rows_in(table, previous)
  for at, ((_, id), row) in rows {
    invariant every key: InMatch {
      is_copied =
        key.0 == next and not except.has(key.1) and rows[..at].any(done => done.0.1 == key.1)
      table.row(key) == (old table).row(if is_copied { (copy previous, key.1) } else { key })
    }

    if not except.has(id) { table.insert((next, id), row) }
  }
}

// The rules keep this true of the round before, but a proof starts from any rows.
fn has_every_region(state: State, match_id: Str) -> Bool {
  claim if result {
    every id: Text {
      if state.hospitals.row((match_id, id)) is some(hospital) {
        state.regions.row((match_id, hospital.region)) is not none
      }
    }
  }

  rows_in(state.hospitals, match_id)
    .all(((_, hospital)) => { state.regions.has((match_id, hospital.region)) })
}

// A naming that wasn't returned is left behind.
fn copy_couples(edit state: State, previous: Str, next: Str) {
  proved require previous != next
  proved require every id: Text { state.partners.row((next, id)) is none }
  claim identical(state, State { ..old state, partners: state.partners })
  claim every round: Text, id: Text {
    is_copied = round == next
      and state.doctors.row((next, id)) is not none
      and is_in_couple(old state, previous, id)
    state.partners.row((round, id))
      == (old state).partners.row((if is_copied { previous } else { round }, id))
  }

  claim every id: Text {
    if state.partners.row((next, id)) is some(partner) {
      partner != id and state.doctors.row((next, partner)) is not none
    }
  }

  doctors = state.doctors.all().under(next).keys()
  prove every id: Text {
    doctors.has((next, id)) == (state.doctors.row((next, id)) is not none)
  }

  for at, (_, id) in doctors {
    invariant every key: InMatch {
      is_copied = doctors[..at].has(key) and is_in_couple(old state, previous, key.1)
      state.partners.row(key)
        == (old state).partners.row(if is_copied { (copy previous, key.1) } else { key })
    }

    partner = state.partner_of((previous, id)) else continue
    if partner == id or not state.doctors.has((next, partner)) {
      panic("a couple is two doctors, and both or neither is placed")
    }

    state.partners.insert((next, id), partner)
  }
}

spec fn is_in_couple(state: State, round: Text, doctor: Text) -> Bool {
  state.partners.row((round, doctor)) is some(named)
    and state.partners.row((round, named)) == some(doctor)
}
