// Sealing a ranking and reading it back, and what one may hold.
import server/scenarios { kill, start }
import ../main { with_server }
import ./fixtures { set_up_match }
import ./helpers {
  doctor, expect_invalid, hospital, joint_ranking, open_match, placements_in, ranking,
}

with scenarios

test "a ranking can be replaced and read back, but only by its own account" {
  with_server(() => {
    round = set_up_match()
    for (owner, path, field, words) in [
      ("officer", "hospitals/royal/ranking", "doctors", "bo ann"),
      ("ann", "doctors/ann/ranking", "hospitals", "royal hill"),
    ] {
      expect round.get(owner, path).status() == 404
      expect round.put(owner, path, ranking(field, "")).status() == 204
      expect round.put(owner, path, ranking(field, words)).status() == 204
      expect round.put(owner, path, ranking(field, "{words} {words}")).status() == 400
      expect round.put(owner, path, ranking(field, "{words} unknown")).text_at("message")
        == "{field}[2] isn't in this match"
      for other in ["planner", "bo"] {
        expect round.get(other, path).status() == 404
        expect round.put(other, path, ranking(field, "")).status() == 404
      }

      expect round.get(owner, path).body == ranking(field, words)
    }

    whole = round.get("planner", "roll")
    expect whole.json_at("doctors.0.has_ranking") == "true"
    expect whole.json_at("doctors.1.has_ranking") == "false"
  })
}

test "a planner who takes over an entry doesn't get its ranking" {
  with_server(() => {
    (round, path) = (set_up_match(), "hospitals/royal/ranking")
    round.send("officer", [:rank_doctors("royal", ["ann"])])
    round.plan([hospital("royal", "city", 5, "officer")])
    expect round.get("officer", path).status() == 200

    round.plan([hospital("royal", "city", 5, "planner")])
    expect round.get("planner", path).status() == 404
    expect round.get("officer", path).status() == 404
    expect round.reply_to("officer", :rank_doctors("royal", ["ann"])).status() == 404
  })
}

test "a doctor ranks at most 100 hospitals, and a couple at most 200 pairs" {
  ids = List.filled_by(101, at => "h{at}")
  pairs = ids.flat_map(own => ids[..2].map(partner => "{own}+{partner}"))
  with_server(() => {
    round = open_match(["ann", "bo"])
    round.plan([:put_region("all", none), doctor("ann"), doctor("bo")])
    round.plan(ids.map(id => hospital(id, "all", 1, "planner")))
    round.form_couple("ann", "bo")

    for (path, field, longest, too_long) in [
      (
        "doctors/ann/ranking",
        "hospitals",
        ranking("hospitals", ids[..100].join(" ")),
        ranking("hospitals", ids.join(" ")),
      ),
      (
        "doctors/ann/joint-ranking",
        "pairs",
        joint_ranking(pairs[..200].join(" ")),
        joint_ranking(pairs[..201].join(" ")),
      ),
    ] {
      expect round.put("ann", path, longest).status() == 204
      expect_invalid(round.put("ann", path, too_long), field)
      expect round.get("ann", path).body == longest
    }
  })
}

// A hospital's ranking packs its ids, so these have the first and the last characters and sizes.
test "a hospital's ranking tells the most alike ids apart, and refuses a repeat or a longer one" {
  ids: List<Text> = ["a-", "-", "z".repeat(32), "a", "z".repeat(31), "00", "0"]
  with_server(() => {
    round = open_match(["ann"])
    round.plan([:put_region("all", none), hospital("royal", "all", 3, "ann")])
    round.plan(ids.map(id => doctor(id, "ann")))
    for id in ids { round.send("ann", [:rank_hospitals(id, ["royal"])]) }
    round.send("ann", [:rank_doctors("royal", ids)])

    repeated = round.reply_to("ann", :rank_doctors("royal", ["a", "a-", "a"]))
    expect_invalid(repeated, "doctors")
    expect repeated.text_at("message") == "doctors: must not repeat a doctor"
    expect_invalid(round.reply_to("ann", :rank_doctors("royal", ["z".repeat(33)])), "doctors[0]")

    kill()
    start([])
    expect round.get("ann", "hospitals/royal/ranking").body == ranking("doctors", ids.join(" "))
    report = round.publish()
    expect report.json_at("stable") == "true"
    expect placements_in(report) == "-:royal a-:royal {"z".repeat(32)}:royal"
  })
}
