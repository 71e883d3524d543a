// The result: a bridge from a conversion's opening totals to its closing ones.

import ./items { Checkpoint, Item }
import ./plan { Plan }
import ./report { Work }
import ./totals { Totals }

// `opening` totals what the first stage read, and `closing` what the last one wrote. The items are
// in the order of their stages.
pub type Bridge {
  pub readonly plan: Plan,
  pub readonly opening: Totals,
  pub readonly items: List<Item>,
  pub readonly closing: Totals,
}

// Each stage is compared with what it really got, and not with what it should have got, so that a
// discrepancy is only listed where it first appears.
internal fn Bridge.of(plan: Plan, works: [Work]) -> Bridge {
  require works.size == plan.stages.size and works.size > 0

  var items = List<Item>()
  for at, work in works {
    within = Checkpoint { stage: plan.stages[at], place: :within, measures: plan.measures }
    arrival = Checkpoint { ..within, place: :arrival }
    if at == 0 {
      items.append(arrival.check_opening(work.inputs))
    } else {
      items.append(arrival.compare(works[at - 1].outputs, work.inputs, []))
    }

    items.append(within.compare(work.inputs, work.outputs, work.transfers))
  }

  Bridge {
    plan,
    opening: Totals.of(works[0].inputs, plan.measures.size),
    items,
    closing: Totals.of(works[works.size - 1].outputs, plan.measures.size),
  }
}

// The items that no permitted action explains, each under the first stage where it appears.
pub fn Bridge.discrepancies(self) -> List<Item> { @items.filter(item => item.is_discrepancy()) }

// Whether there are no discrepancies. Equal totals don't show that, since errors can cancel.
pub fn Bridge.is_clean(self) -> Bool { not @items.any(item => item.is_discrepancy()) }
