// Why each stage's items can be told from the others'.

part of bridge

// The items reconcile this stage's work, and its arrival from the stage before.
internal spec fn reconciles(plan: Plan, works: [Work], items: [Item], at: Int) -> Bool {
  if 0 <= at < works.size {
    Work { inputs, outputs, transfers } = works[at]
    (within, arrival) = (checkpoint_at(plan, at, :within), checkpoint_at(plan, at, :arrival))
    Crossing {
      checkpoint: within,
      inputs,
      outputs,
      transfers,
      items: within.own(items),
    }.is_reconciled()
      and if at == 0 {
        arrival.tells_opening(inputs, arrival.own(items))
      } else {
        Crossing {
          checkpoint: arrival,
          inputs: works[at - 1].outputs,
          outputs: inputs,
          transfers: [],
          items: arrival.own(items),
        }.is_reconciled()
      }
  } else {
    true
  }
}

// Items that were found elsewhere make no difference to a checkpoint.
proof fn own_items(checkpoint: Checkpoint, before: [Item], found: [Item], after: [Item]) {
  require every item in before + after { not checkpoint.has_found(item) }
  require every item in found { checkpoint.has_found(item) }
  claim checkpoint.own(before + found + after) == found

  filter_none(before, item => checkpoint.has_found(item))
}

proof fn still_reconciles(plan: Plan, works: [Work], items: [Item], later: [Item], at: Int) {
  require reconciles(plan, works, items, at), 0 <= at < plan.stages.size
  require every item in later { item.stage != plan.stages[at].name }
  claim reconciles(plan, works, items + later, at)
}

internal proof fn crossings_are_reconciled(
  plan: Plan,
  reports: [Report],
  works: [Work],
  items: [Item],
) {
  require works.size == plan.stages.size
  require every at, work in works {
    work.is_work_of(reports, plan.stages[at].name) and reconciles(plan, works, items, at)
  }

  claim every crossing in crossings(plan, reports, items) { crossing.is_reconciled() }
  claim works.is_empty() or checks_opening(plan, reports, items)

  if works.size > 0 {
    prove every id: Text {
      count_id(works[0].inputs, id) == count_id(read_by(reports, plan.stages[0].name), id)
    } by {
      permutation_sum(
        works[0].inputs,
        read_by(reports, plan.stages[0].name),
        record => Int(record.id == id),
      )
    }
  }

  prove every at in 0..works.size { rules.within(plan, reports, items, at).is_reconciled() } by {
    spec crossing = rules.within(plan, reports, items, at)
    reordered(
      Crossing {
        ..crossing,
        inputs: works[at].inputs,
        outputs: works[at].outputs,
        transfers: works[at].transfers,
      },
      crossing,
    )
  }

  prove every at in 1..works.size { rules.arrival(plan, reports, items, at).is_reconciled() } by {
    spec crossing = rules.arrival(plan, reports, items, at)
    reordered(
      Crossing { ..crossing, inputs: works[at - 1].outputs, outputs: works[at].inputs },
      crossing,
    )
  }
}

proof fn bridges_chain(
  earlier: [Item],
  arrived: [Item],
  inside: [Item],
  opening: [Record],
  sent: [Record],
  inputs: [Record],
  outputs: [Record],
) {
  require bridges_accounts(earlier, opening, sent),
    bridges_accounts(arrived, sent, inputs),
    bridges_accounts(inside, inputs, outputs)
  claim bridges_accounts(earlier + arrived + inside, opening, outputs)
}

proof fn bridges_reordered(
  items: [Item],
  sources: [Record],
  results: [Record],
  inputs: [Record],
  outputs: [Record],
) {
  require bridges_accounts(items, sources, results),
    is_permutation(sources, inputs),
    is_permutation(results, outputs)
  claim bridges_accounts(items, inputs, outputs)
}

internal proof fn same_totals(a: [Record], b: [Record]) {
  require is_permutation(a, b)
  claim every account: Text {
    every figure: Figure { total_in(a, account, figure) == total_in(b, account, figure) }
  }
}

proof fn has_book(bridge: Bridge, account: Text) {
  claim bridge.books.has(account) == bridge.has_account(account)

  spec postings = book_of(bridge.books, account).postings
  if postings.first() is some(posting) { prove has_item(postings, posting.at) }
}
