// The regions and hospitals of a match. Planners enter them, and everyone may see them.
import error
import json { Json }
import server/http { Request, Response, SignedIn, Staff }
import server/verbs { Verbs }
import ./accounts
import ./state {
  Cap, check_same_as_removed, Code, database, Hospital, Name, Region, rows_in, State,
}
import ./tally { Tally }

pub fn add_routes(edit router: http.Router<Text>) {
  router.write("PUT /matches/:match_id/regions/:region", put_region)
  router.write("DELETE /matches/:match_id/regions/:region", remove_region)
  router.write("PUT /matches/:match_id/hospitals/:hospital", put_hospital)
  router.write("DELETE /matches/:match_id/hospitals/:hospital", remove_hospital)
  router.read("GET /matches/:match_id/hospitals", list)
}

// A null means no cap, so it has to be told from a `cap` that's left out.
data RegionEntry is Json { cap: Cap?? }

fn put_region(
  planner: Staff<Text>,
  request: Request,
  match_id: Str,
  region: Code,
  entry: RegionEntry,
) -> Response {
  cap = error.check_field("cap", entry.cap, "is needed, and is null for no cap")
  database.write(request, planner, (state, _) => {
    state.check_open(match_id)
    filled = state.filled_in((match_id, region))
    if cap is some(total) and total < filled { fail already_filled(filled) }
    state.regions.put((match_id, region), Region { cap })
    http.empty(204)
  })
}

fn already_filled(filled: Int) -> error.Error {
  error.conflict("earlier rounds have filled {filled} of its places", code: "already_filled")
}

fn remove_region(planner: Staff<Text>, request: Request, match_id: Str, region: Str) -> Response {
  database.write(request, planner, (state, _) => {
    state.check_open(match_id)
    if not state.regions.has((match_id, region)) { fail error.not_found() }
    if state.hospitals.count_by(it => it.region, (match_id, region)) > 0 {
      fail error.conflict("the region still has hospitals", code: "in_use")
    }

    state.regions.remove((match_id, region))
    http.empty(204)
  })
}

// `account` is the name that the hospital's officer logs in with.
data HospitalEntry is Json { name: Name, region: Code, capacity: Cap, account: Name }

fn put_hospital(
  planner: Staff<Text>,
  request: Request,
  match_id: Str,
  hospital: Code,
  entry: HospitalEntry,
) -> Response {
  database.write(request, planner, (state, tx) => {
    state.check_open(match_id)
    _ = error.check_field(
      "region",
      state.regions.get((match_id, entry.region)),
      "isn't in this match",
    )
    account = accounts.named(tx, entry.account)
    row = Hospital { name: entry.name, region: entry.region, capacity: entry.capacity, account }
    filled = state.filled_at((match_id, hospital))
    stays = state.hospitals.get((match_id, hospital))?.region == some(row.region)
    if row.capacity < filled or (filled > 0 and not stays) { fail already_filled(filled) }
    if not state.hospitals.has((match_id, hospital)) {
      removed = state.last_removed(state.removed_hospitals, (match_id, hospital))
      check_same_as_removed(removed, row.identity())
    }

    if state.hospitals.get((match_id, hospital))?.account.id != some(account.id) {
      state.hospital_rankings.remove((match_id, hospital))
    }

    state.hospitals.put((match_id, hospital), row)
    http.empty(204)
  })
}

fn remove_hospital(
  planner: Staff<Text>,
  request: Request,
  match_id: Str,
  hospital: Str,
) -> Response {
  database.write(request, planner, (state, _) => {
    state.check_open(match_id)
    row = error.found(state.hospitals.get((match_id, hospital)))
    filled = state.filled_at((match_id, hospital))
    if filled > 0 { fail already_filled(filled) }
    state.removed_hospitals.put((match_id, hospital), row.identity())
    state.hospital_rankings.remove((match_id, hospital))
    state.hospitals.remove((match_id, hospital))
    http.empty(204)
  })
}

// Only a later round has `filled`. This one is a `??` so that it's left out, while a cap is null.
data ListedRegion { id: Text, cap: Int?, filled: Int?? }
ListedRegion is Json { writes_null = true }

data ListedHospital { id: Text, name: Text, region: Text, capacity: Int, filled: Int? }
pub data Listing is Json { regions: List<ListedRegion>, hospitals: List<ListedHospital> }

fn list(_: SignedIn<Text>, request: Request, match_id: Str) -> Listing {
  database.read(request, state => listing(state, match_id))
}

pub fn listing(state: State, match_id: Str) -> Listing {
  _ = error.found(state.stage_of(match_id))
  is_later = state.round_before(match_id) is not none
  earlier = state.placed_earlier(match_id)

  by_region = Tally.by_region(earlier)
  regions = rows_in(state.regions, match_id).map((((_, id), row)) => {
    filled: Int?? = if is_later { some(some(by_region.of(id))) } else { none }
    ListedRegion { id, cap: row.cap, filled }
  })

  by_hospital = Tally.by_hospital(earlier)
  hospitals = rows_in(state.hospitals, match_id).map((((_, id), row)) => {
    filled: Int? = if is_later { by_hospital.of(id) } else { none }
    ListedHospital { id, name: row.name, region: row.region, capacity: row.capacity, filled }
  })

  Listing { regions, hospitals }
}
