// Renames and merges clash if they name one new id, and fewer records were written with it. Some of
// the claims then have to go without, and this works out which from the amounts and accounts.

import ./accounts { Spread }
import ./copies { Copies }
import ./links { Claimed }
import ./totals { Record, Totals }
import ./wishes { Queue, Wish, in_turn }

// Returns the positions of the claims that clash on each id. An id is left out if a claim of
// another kind names it too, or if no record was written with it.
internal fn clashes(by_id: Map<Text, Copies>, claims: [Claimed]) -> Map<Text, List<Size>> {
  claim every id, _ in result {
    any claimed in claims { claimed.transfer.results.has(id) }
  }

  var times_named = Map<Str, Int>()
  for claimed in claims {
    if claimed.transfer.action is :rename | :merge {
      times_named.increment(claimed.transfer.results[0])
    }
  }

  times_named.retain(
    (id, times) => times > 1 and by_id.get(id) is some(copies) and 0 < copies.outputs.size < times
  )

  var rivals = Map<Text, List<Size>>()
  for at, claimed in claims {
    for id in claimed.transfer.results {
      if times_named.has(id) { rivals.get_or_insert(id, []).push(at) }
    }
  }

  rivals.retain(
    (_, positions) => positions.all(at => claims[at].transfer.action is :rename | :merge)
  )
  rivals
}

// Lines up the records that were written, for the claims at the `rivals` positions. The queue's
// turns are the positions of those that get one.
internal fn share_out(
  written: [Record],
  claims: [Claimed],
  rivals: [Size],
  changeable: [Size],
) -> Queue {
  claim is_permutation(result.copies, written)

  // A claim that's made up takes nothing, so it's only offered what no other needs.
  line = rivals.sorted_by(at => claims[at].is_made_up())
  width = written[0].amounts.size
  wishes = line.map(at => wish(claims[at], width))

  // The wishes don't show whether accounts matter. A rival whose inputs are in several wishes for
  // none, but still has to yield to one whose inputs are all in the record's account.
  var spread = Spread.of(written)
  for at in rivals { spread = spread.plus(Spread.of(claims[at].sources)) }
  queue = in_turn(written, wishes, changeable, by_account: spread is :several)
  Queue { copies: queue.copies, turns: queue.turns.map(turn => line[turn]) }
}

fn wish(claimed: Claimed, width: Size) -> Wish {
  if claimed.is_made_up() { return Wish {} }
  Wish {
    amounts: Totals.of(claimed.sources, width).amounts,
    account: Spread.of(claimed.sources).only_account(),
  }
}
