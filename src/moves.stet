// The moves of a claim's or a pair's records, to and from its home.

part of checkpoint

// The inputs that are in other accounts move to the claim's before it acts on them.
fn Judge.moves_in(self, sources: [Record], account: Str) -> List<Item> {
  claim every item in result {
    @here.has_found(item) and any record in sources { @here.moves_input(item, record, account) }
  }

  claim every record in sources {
    record.account == account or any item in result { @here.moves_input(item, record, account) }
  }

  claim gathers(result, sources, account, 1)

  var items = List<Item>()
  for at, record in sources {
    invariant gathers(items, sources[..at], account, 1)

    if record.account == account { continue }
    items.push(@move_item(record, record.account, account, [record], []))
  }

  items
}

// The outputs that are in other accounts move there afterward.
fn Judge.moves_out(self, sources: [Record], results: [Record], account: Str) -> List<Item> {
  claim every item in result {
    @here.has_found(item)
      and item.sources == named_behind(sources, results)
      and any record in results { @here.moves_output(item, record, account) }
  }

  claim every record in results {
    record.account == account or any item in result { @here.moves_output(item, record, account) }
  }

  claim gathers(result, results, account, -1)

  // If each of many outputs named each of many inputs, the items would grow as the square of the
  // records. The claim's own item is enough to follow those back.
  behind = if sources.size == 1 or results.size == 1 { sources } else { sources[..0] }
  var items = List<Item>()
  for at, record in results {
    invariant gathers(items, results[..at], account, -1)

    if record.account == account { continue }
    items.push(@move_item(record, account, record.account, behind, [record]))
  }

  items
}

fn Judge.move_item(
  self,
  record: Record,
  from: Str,
  to: Str,
  sources: [Record],
  results: [Record],
) -> Item {
  proved require from != to
  claim @here.has_found(result)
    and result.names(sources, results)
    and @here.is_move(result, record, from, to)
  claim result.is_shared_out() and every account: Text {
    every figure: Figure {
      result.change_to(account, figure)
        == if account == to {
          record.figure(figure)
        } else if account == from {
          -record.figure(figure)
        } else {
          0
        }
    }
  }

  Item {
    ..@here.item(@ruling(:move(from, to)), sources, results, Totals.zero(@here.measures.size)),
    shares: [
      Share { account: from, change: @here.difference([record], []) },
      Share { account: to, change: @here.difference([], [record]) },
    ],
  }
}

// The claims above are written in terms of this definition.

// The items take each record from its own account to this one, or the other way if `sign` is -1.
spec fn gathers(items: [Item], records: [Record], account: Text, sign: Int) -> Bool {
  (every item in items { item.is_shared_out() }) and every other: Text {
    every figure: Figure {
      gain = (if other == account { total(records, figure) } else { 0 })
        - total_in(records, other, figure)
      adjustment_to(items, other, figure) == if sign > 0 { gain } else { -gain }
    }
  }
}
