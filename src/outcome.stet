// The result of a match. The search proposes, and the checks decide what may be said about it.
import server/store
import ./complaints { Complaint }
import ./market { has_each_doctor_once, Market, Posting }
import ./placement
import ./promises { are_the_complaints, is_from_own_list, is_justified, is_ranked, is_within_caps }
import ./search { Proposal }

pub type Outcome {
  pub readonly placed: List<Posting>,
  pub readonly complaints: List<Complaint>,
  pub readonly orders_tried: Int,
}

pub Outcome is store.Row

pub fn Outcome.is_stable(self) -> Bool { @complaints.is_empty() }

// Rules 1 to 4 of NOTES.md.
pub spec fn Outcome.keeps_promises(self, market: Market) -> Bool {
  is_within_caps(market, @placed)
    and @placed.all_distinct(posting => posting.doctor)
    and (every posting in @placed {
      is_ranked(market, posting) and posting.applicant < market.applicants.size
    })
    and (every at, applicant in market.applicants {
      is_from_own_list(applicant, @placed.filter(posting => posting.applicant == at))
    })
    and are_the_complaints(market, @placed, @complaints)
}

pub fn decide(market: Market, seed: Int) -> Outcome {
  proved require has_each_doctor_once(market.applicants)
  claim result.keeps_promises(market)

  judge(market, search.propose(market, seed)) catch _ {
    panic("the offers keep to the lists and the caps")
  }
}

// This is the only way to make an Outcome.
fn judge(market: Market, proposal: Proposal) -> Outcome {
  proved require has_each_doctor_once(market.applicants)
  claim if succeeds { result.keeps_promises(market) }
  claim if succeeds and result.is_stable() {
    every at, applicant in market.applicants {
      every choice in 0..applicant.choice_count() {
        not is_justified(market, result.placed, at, choice)
      }
    }
  }

  placed = placement.place(market, proposal.picks)
  Outcome {
    complaints: complaints.find(market, placed),
    placed,
    orders_tried: proposal.orders_tried,
  }
}
