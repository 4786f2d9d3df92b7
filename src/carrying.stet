// What a later round begins with.
import ./state { State }

// Copies entries from the round before into one that has just been added.
pub fn carry_over(edit state: State, previous: Str, next: Str) {
  for ((_, id), region) in state.regions.all().under(previous).to_list() {
    state.regions.insert((next, id), region)
  }

  for ((_, id), hospital) in state.hospitals.all().under(previous).to_list() {
    state.hospitals.insert((next, id), hospital)
  }

  posted = Set.of(state.placed_in(previous).map(posting => posting.doctor))
  for ((_, id), doctor) in state.doctors.all().under(previous).to_list() {
    if not posted.has(id) { state.doctors.insert((next, id), doctor) }
  }

  for (_, id) in state.doctors.all().under(next).keys() {
    partner = state.partner_of((previous, id)) else continue
    if not state.doctors.has((next, partner)) { panic("a couple is placed together or not at all") }
    state.partners.insert((next, id), partner)
  }
}
