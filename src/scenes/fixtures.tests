// The matches that scenes on several subjects begin with.
import ./helpers { doctor, hospital, open_match, TestMatch }

// An open match with Ann, Bo and Cy. Two city hospitals share a cap of 2, and one is rural. The
// account "officer" acts for all three.
pub fn set_up_match() -> TestMatch {
  round = open_match(["officer", "ann", "bo", "cy"])
  round.plan([
    :put_region("city", 2),
    :put_region("rural", none),
    hospital("royal", "city", 1, "officer"),
    hospital("mercy", "city", 2, "officer"),
    hospital("hill", "rural", 1, "officer"),
  ])
  round.plan([doctor("ann"), doctor("bo"), doctor("cy")])
  round
}
