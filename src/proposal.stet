// What a report proposes to do about the fragments that don't take effect.
import ./advice { Advice }
import ./plan { Plan }

pub type Proposal = suggestions(List<Advice>) | plan(Plan)

// The fragment would load after the plan, or after a rename that's suggested for it.
pub spec fn would_load(proposal: Proposal, at: Size) -> Bool {
  match proposal {
    :suggestions(advice) => any it in advice { it.at == at and it.remedy is :rename(_) }
    :plan(it) => it.ranked.has(at)
  }
}

pub fn Proposal.to_load(self) -> Set<Size> {
  claim every at: Size { result.has(at) == would_load(self, at) }

  match self {
    :suggestions(advice) =>
      Set.of(advice.filter_map(it => if it.remedy is :rename(_) { it.at } else { none }))
    :plan(it) => Set.of(it.ranked)
  }
}
