// Scenes in which the ledger says how each step should be answered, and the referee checks the
// result against all that was sent.
import json
import random
import server/scenarios { Reply }
import /test/support/referee
import ../ledger { Ledger, Step }
import ../main { with_server }
import ./helpers { expect_invalid, open_match, request_for, TestMatch }

with scenarios

// The ledger chooses the sender and the status.
fn send_and_record(round: TestMatch, edit sent: Ledger, step: Step) -> ignorable Reply {
  reply = round.reply_to(sent.sender(step), step)
  expect reply.status() == sent.apply(step)
  reply
}

// Waits for the result, and checks what everyone is told.
fn check_result(round: TestMatch, sent: Ledger) -> ignorable referee.Report {
  report = json.decode<referee.Report>(round.wait_for_result().body)
  expect referee.fault_in(report, sent.entries()) == none

  for id, doctor in sent.doctors {
    told = round.get(doctor.account, "doctors/{id}/posting").json_at("hospital")
    expect told == json.encode(report.placements.first_where(it => it.doctor == id)?.hospital)
  }

  for id, hospital in sent.hospitals {
    told = round.get(hospital.account, "hospitals/{id}/postings")
    expect told.json_at("doctors")
      == json.encode(report.placements.filter(it => it.hospital == id).map(it => it.doctor))
    if sent.earlier is not none {
      expect told.json_at("earlier") == json.encode(sent.earlier_at(id))
    }
  }

  report
}

// The planners' report on a match that has had these steps, once the referee has passed it. The
// steps may use the accounts "ann" and "bo".
pub fn refereed_report(steps: [Step]) -> Reply {
  round = open_match(ledger.accounts)
  var sent = Ledger {}
  for step in steps { send_and_record(round, edit sent, step) }
  report = round.publish()
  check_result(round, sent)
  report
}

test "two matches that share their ids each get a result that follows from their own entries" {
  var rng = random.new(each(0..150))
  plans = [ledger.random_steps(edit rng), ledger.random_steps(edit rng)]
  with_server(() => {
    first = open_match(ledger.accounts, "1")
    rounds = [first, first.open("10")]  // One id begins the other.
    var ledgers = List.filled(2, Ledger {})
    for turn in 0..max(plans[0].size, plans[1].size) {
      for at, round in rounds {
        send_and_record(round, edit ledgers[at], plans[at].get(turn) else continue)
      }
    }

    for round in rounds { expect round.close().status() == 202 }
    for at, round in rounds { check_result(round, ledgers[at]) }
  })
}

// Every reply that a round gives to a GET, for each account.
fn all_shown(round: TestMatch, sent: Ledger) -> List<Text> {
  var paths: List<Text> = ["hospitals", "roll", "me", "result"]
  for id, _ in sent.hospitals {
    for page in ["applicants", "ranking", "postings"] { paths.push("hospitals/{id}/{page}") }
  }

  for id, _ in sent.doctors {
    for page in ["ranking", "joint-ranking", "posting"] { paths.push("doctors/{id}/{page}") }
  }

  round.clients.keys().flat_map(account => paths.map(path => round.get(account, path).body))
}

fn expect_filled(round: TestMatch, sent: Ledger) {
  listing = json.parse(round.get("planner", "hospitals").body)
  for region in listing.at("regions").items() {
    expect region.at("filled").int() == sent.filled_in(region.at("id").text())
  }

  for hospital in listing.at("hospitals").items() {
    expect hospital.at("filled").int() == sent.earlier_at(hospital.at("id").text()).size
  }
}

// Every ranking reads back as the ledger has it.
fn expect_rankings(round: TestMatch, sent: Ledger) {
  for step in sent.rankings() {
    (path, body) = request_for(step)
    expect some(round.get(sent.sender(step), path).body) == body
  }
}

test "each of three rounds follows from all that was sent, and leaves the earlier ones as they were" {
  var rng = random.new(each(0..100))
  with_server(() => {
    ids: List<Text> = ["10", "100", "1"]  // They share a beginning, and aren't in order.
    var round = open_match(ledger.accounts, ids[0]), sent = Ledger {}
    var published = List<(TestMatch, Ledger, List<Text>)>()
    for at, id in ids {
      steps = if at == 0 { ledger.random_steps(edit rng) } else { sent.later_steps(edit rng) }
      for step in steps {
        reply = send_and_record(round, edit sent, step)
        if reply.status() == 200 {
          path = request_for(step).0
          expect sent.rankings().any(sealed => request_for(sealed) == (path, some(reply.body)))
        }
      }

      expect_rankings(round, sent)
      expect round.close().status() == 202
      report = check_result(round, sent)
      if at > 0 { expect_filled(round, sent) }

      next = ids.get(at + 1) else break
      published.push((round, sent, all_shown(round, sent)))
      round = round.next_round(next)
      sent = sent.next_round(id, report.placements)
    }

    for (earlier, entered, shown) in published { expect all_shown(earlier, entered) == shown }
  })
}

// Sends the step once for each of its fields, with that one left out.
fn expect_every_field_needed(round: TestMatch, account: Str, step: Step) {
  (path, body) = request_for(step)
  whole = json.parse(body else return)
  for field in whole.root().entries() {
    var rest = whole.root().tree()
    _ = rest.remove(field.name)
    expect_invalid(round.put(account, path, rest.json()), field.name)
  }
}

test "no field that's left out gets a default, and every cap is the last one stated" {
  var rng = random.new(each(0..20))
  steps = ledger.random_steps(edit rng)
  with_server(() => {
    round = open_match(ledger.accounts)
    var sent = Ledger {}
    for step in steps {
      account = sent.sender(step)
      send_and_record(round, edit sent, step)
      expect_every_field_needed(round, account, step)

      listing = json.parse(round.get(account, "hospitals").body)
      var caps = Map<Text, Int?>()
      for region in listing.at("regions").items() {
        caps[region.at("id").text()] = region.at("cap").opt_int()
      }

      expect caps == sent.caps
    }
  })
}
