// The longest rankings that the limits allow, with the longest ids, are kept in the next round.
import client
import exec
import json { Json }
import random
import tasks
import web
import ./support/country { account, put }

data Pair is Json { own: Text, partner: Text }

// They're in no order, so that a ranking that came back sorted would be noticed.
fn long_ids(count: Size) -> List<Text> {
  var ids = List.filled_by(count, at => at.zero_pad(32)), rng = random.new(2027)
  rng.shuffle(edit ids)
  ids
}

fn enter(api: web.Client, doctors: [Text], hospitals: [Text]) {
  _ = api.post("/matches", :json(`{"id":"a","name":"First"}`))
  put(api, "/matches/a/regions/all", `{"cap":null}`)
  for id in hospitals {
    entry = json.object().put("name", "Hospital").put("account", account)
    put(api, "/matches/a/hospitals/{id}", entry.put("region", "all").put("capacity", 0).finish())
  }

  entry = json.object().put("name", "Doctor").put("account", account).finish()
  tasks.each_index(
    doctors.size,
    max_tasks: 32,
    at => put(api, "/matches/a/doctors/{doctors[at]}", entry),
  )
  for at in 0..2 {
    naming = json.object().put("partner", doctors[1 - at]).finish()
    put(api, "/matches/a/doctors/{doctors[at]}/partner", naming)
  }
}

fn check_kept(api: web.Client, owner: Str, id: Str, page: Str, sealed: Str) {
  started = Clock.monotonic()
  reply = api.post("/matches/b/{owner}/{id}/{page}/keep", :empty)
  took = Clock.monotonic() - started
  Console.print("a ranking of {sealed.size} bytes was kept in {took}")
  if took > 10s { panic("keeping took too long") }
  if reply.body != sealed.bytes or api.get("/matches/b/{owner}/{id}/{page}").body != sealed.bytes {
    panic("the kept ranking should be all of the earlier one, in the same order")
  }
}

fn main() {
  var server = country.start("1G")
  api = country.log_in()
  (doctors, hospitals) = (long_ids(20_000), long_ids(100))
  with Http = client.new_pool() { enter(api, doctors, hospitals) }

  pairs = hospitals.flat_map(own => hospitals[..2].map(partner => Pair { own, partner }))
  rankings = [
    ("hospitals", hospitals[0], "ranking", json.object().put("doctors", doctors).finish()),
    ("doctors", doctors[2], "ranking", json.object().put("hospitals", hospitals).finish()),
    ("doctors", doctors[0], "joint-ranking", json.object().put("pairs", pairs).finish()),
  ]
  for (owner, id, page, body) in rankings { put(api, "/matches/a/{owner}/{id}/{page}", body) }

  _ = api.post("/matches/a/close", :empty)
  if not country.wait_for_result(api, "a", 2m).placements.is_empty() { panic("there are no posts") }
  _ = api.post("/matches/a/next-round", :json(`{"id":"b","name":"Second"}`))
  for (owner, id, page, body) in rankings { check_kept(api, owner, id, page, body) }
  if exec.stop(server, :term, 30s) is not :exited(0) { panic("the server didn't stop cleanly") }
}
