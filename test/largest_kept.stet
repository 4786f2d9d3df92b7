// The longest rankings that the limits allow, with the longest ids, are kept in the next round.
import client
import random
import ./support/country { long_id }
import ./support/server { Match, Pair, Ranking }

// They're in no order, so that a ranking that came back sorted would be noticed.
fn shuffled_ids(count: Size) -> List<Text> {
  var ids = List.filled_by(count, long_id), rng = random.new(2027)
  rng.shuffle(edit ids)
  ids
}

fn check_kept(round: Match, sealed: Ranking) {
  Ranking { kind, id, page, body } = sealed
  started = Clock.monotonic()
  reply = round.api.post("/matches/{round.id}/{kind}/{id}/{page}/keep", :empty)
  took = Clock.monotonic() - started
  Console.print("a ranking of {body.size} bytes was kept in {took}")
  if took > 10s { panic("keeping took too long") }
  shown = round.api.get("/matches/{round.id}/{kind}/{id}/{page}")
  if reply.body != body.bytes or shown.body != body.bytes {
    panic("the kept ranking should be all of the earlier one, in the same order")
  }
}

fn main() {
  process = server.start("1G")
  api = server.log_in()
  first = server.open_match(api, "a")
  (doctors, hospitals) = (shuffled_ids(20_000), shuffled_ids(100))
  with Http = client.new_pool() {
    first.put_region("all", none)
    for id in hospitals { first.put_hospital(id, "Hospital", "all", 0) }
    first.put_doctors(doctors, "Doctor")
    first.form_couple(doctors[0], doctors[1])
  }

  pairs = hospitals.flat_map(own => hospitals[..2].map(partner => Pair { own, partner }))
  rankings = [
    server.hospital_ranking(hospitals[0], doctors),
    server.doctor_ranking(doctors[2], hospitals),
    server.joint_ranking(doctors[0], pairs),
  ]
  for ranking in rankings { first.seal(ranking) }
  if not first.publish().placements.is_empty() { panic("there are no posts") }

  second = first.open_next_round("b")
  for ranking in rankings { check_kept(second, ranking) }
  server.stop(process)
}
