// The matches that scenes on several subjects begin with.
import ./helpers { doctor, hospital, open_match, TestMatch }

// An open match with Ann, Bo and Cy. Two city hospitals share a cap of 2, and one is rural. The
// account "officer" acts for all three.
pub fn set_up_match() -> TestMatch {
  round = open_match(["officer", "ann", "bo", "cy"])
  round.plan([
    :put_region("city", 2),
    :put_region("rural", none),
    hospital("royal", "city", 1, "officer"),
    hospital("mercy", "city", 2, "officer"),
    hospital("hill", "rural", 1, "officer"),
  ])
  round.plan([doctor("ann"), doctor("bo"), doctor("cy")])
  round
}

// That match with its rankings sealed. Cy displaces Ann from Royal, and the city's cap then rules
// out the couple's second pair, though Mercy has two posts. So they get their third, and Bo's own
// ranking is ignored.
pub fn set_up_rankings() -> TestMatch {
  round = set_up_match()
  round.send("officer", [
    :rank_doctors("royal", ["cy", "ann"]),
    :rank_doctors("mercy", ["bo", "ann"]),
    :rank_doctors("hill", ["ann", "bo", "cy"]),
  ])
  round.send("cy", [:rank_hospitals("cy", ["royal", "hill"])])
  round.send("bo", [:rank_hospitals("bo", ["mercy"])])
  round.form_couple("ann", "bo")
  round.send("bo", [:rank_pairs("bo", [["hill", "royal"], ["mercy", "mercy"], ["hill", "mercy"]])])
  round
}

// Where Ann, Bo and Cy are each told that they're going.
pub fn postings_told(round: TestMatch) -> Text {
  ["ann", "bo", "cy"].map(id => round.get(id, "doctors/{id}/posting").json_at("hospital")).join(" ")
}
