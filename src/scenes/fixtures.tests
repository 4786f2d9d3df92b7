// The matches that scenes on several subjects begin with.
import ./helpers { doctor, hospital, open_match, TestMatch }

// An open match with Ann, Bo and Cy. Two city hospitals share a cap of 2, and one is rural. The
// account "officer" acts for all three.
pub fn set_up_match() -> TestMatch {
  round = open_match(["officer", "ann", "bo", "cy"])
  round.plan([
    :put_region("city", 2),
    :put_region("rural", none),
    hospital("royal", "city", 1, "officer"),
    hospital("mercy", "city", 2, "officer"),
    hospital("hill", "rural", 1, "officer"),
  ])
  round.plan([doctor("ann"), doctor("bo"), doctor("cy")])
  round
}

// That match with its rankings sealed. Cy displaces Ann from Royal, and the city's cap then rules
// out the couple's second pair, though Mercy has two posts. So they get their third, and Bo's own
// ranking is ignored.
pub fn set_up_rankings() -> TestMatch {
  round = set_up_match()
  round.send("officer", [
    :rank_doctors("royal", ["cy", "ann"]),
    :rank_doctors("mercy", ["bo", "ann"]),
    :rank_doctors("hill", ["ann", "bo", "cy"]),
  ])
  round.send("cy", [:rank_hospitals("cy", ["royal", "hill"])])
  round.send("bo", [:rank_hospitals("bo", ["mercy"])])
  round.form_couple("ann", "bo")
  round.send("bo", [:rank_pairs("bo", [["hill", "royal"], ["mercy", "mercy"], ["hill", "mercy"]])])
  round
}

// Where Ann, Bo and Cy are each told that they're going.
pub fn postings_told(round: TestMatch) -> Text {
  ["ann", "bo", "cy"].map(id => round.get(id, "doctors/{id}/posting").json_at("hospital")).join(" ")
}

// The open match `a`, in which only Ann will be placed, at Royal. Each doctor and hospital has an
// account with the same name as its id, and Flo has only an account.
pub fn set_up_own_accounts() -> TestMatch {
  a = open_match(["royal", "park", "hill", "ann", "bo", "cy", "di", "ed", "flo"], "a")
  a.plan([:put_region("all", none)])
  for (id, capacity) in [("royal", 1), ("park", 2), ("hill", 2)] {
    a.plan([hospital(id, "all", capacity, id)])
  }

  for id in ["ann", "bo", "cy", "di", "ed"] { a.plan([doctor(id)]) }
  a.send("royal", [:rank_doctors("royal", ["ann", "cy", "bo", "di", "ed"])])
  a.send("hill", [:rank_doctors("hill", ["ann"])])
  a.send("ann", [:rank_hospitals("ann", ["royal"])])
  a.send("cy", [:rank_hospitals("cy", ["royal"])])
  a.send("bo", [:rank_hospitals("bo", ["royal", "park", "hill"])])
  a.form_couple("di", "ed")
  a.send("di", [:rank_pairs("di", [["royal", "park"], ["hill", "royal"], ["hill", "hill"]])])
  a
}
