// Sealing the ranking of a hospital or a single doctor, and reading it back.
import server/scenarios
import ../main { with_server }
import ./fixtures { set_up_match }
import ./helpers { hospital, ranking }

with scenarios

test "a ranking can be replaced and read back, but only by its own account" {
  with_server(() => {
    round = set_up_match()
    for (owner, path, field, words) in [
      ("officer", "hospitals/royal/ranking", "doctors", "bo ann"),
      ("ann", "doctors/ann/ranking", "hospitals", "royal hill"),
    ] {
      expect round.get(owner, path).status() == 404
      expect round.put(owner, path, ranking(field, "")).status() == 204
      expect round.put(owner, path, ranking(field, words)).status() == 204
      expect round.put(owner, path, ranking(field, "{words} {words}")).status() == 400
      expect round.put(owner, path, ranking(field, "{words} unknown")).text_at("message")
        == "{field}[2] isn't in this match"
      for other in ["planner", "bo"] {
        expect round.get(other, path).status() == 404
        expect round.put(other, path, ranking(field, "")).status() == 404
      }

      expect round.get(owner, path).body == ranking(field, words)
    }

    whole = round.get("planner", "roll")
    expect whole.json_at("doctors.0.has_ranking") == "true"
    expect whole.json_at("doctors.1.has_ranking") == "false"
  })
}

test "a planner who takes over an entry doesn't get its ranking" {
  with_server(() => {
    (round, path) = (set_up_match(), "hospitals/royal/ranking")
    round.send("officer", [:rank_doctors("royal", ["ann"])])
    round.plan([hospital("royal", "city", 5, "officer")])
    expect round.get("officer", path).status() == 200

    round.plan([hospital("royal", "city", 5, "planner")])
    expect round.get("planner", path).status() == 404
    expect round.get("officer", path).status() == 404
    expect round.reply_to("officer", :rank_doctors("royal", ["ann"])).status() == 404
  })
}
