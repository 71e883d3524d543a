// The items for a claim that has no home. Nothing shows which of its records went where, so no move
// is listed, and each account has to balance by itself.

part of checkpoint

// Nothing shows which of this claim's records went where, so each account has to balance by itself.
fn Judge.judge_by_account(self, claimed: Claimed) -> List<Item> {
  proved require claimed.is_well_formed() and Link.claimed(claimed).home() is none
  claim @here.tells(:claimed(claimed), result)
  claim bridges_accounts(result, claimed.sources, claimed.results)

  Claimed { sources, results, unread, .. } = claimed
  parts = divide(sources, results)
  found = @judge_parts(claimed, parts)
  if unread.is_empty() { return found }

  no_change = Totals.zero(@here.measures.size)
  shares = parts.map(part => Share { account: part.account, change: no_change })
  var items: List<Item> = [
    @here.item(:unread(unread), sources, results, no_change).with_shares(shares),
  ]
  proof remarks_bridge_nothing(items)
  proof bridges_join(items, [], [], found, sources, results)
  items.append(found)
  proof still_shown(@here, sources, results, items[1..], items)
  items
}

fn Judge.judge_parts(self, claimed: Claimed, parts: [Part]) -> List<Item> {
  proved require claimed.is_well_formed() and Link.claimed(claimed).home() is none
  proved require is_division(parts, claimed.sources, claimed.results)
  proved require are_totals_divided(parts, claimed.sources, claimed.results)
  claim @here.judges(claimed, result) and shows_shortfall(claimed, result)
  claim bridges_accounts(result, claimed.sources, claimed.results)
  claim not claimed.unwritten.is_empty()
    or @here.shows_differences(claimed.sources, claimed.results, result)

  var items: List<Item> = [@claim_by_account(claimed, parts)]
  if claimed.unwritten.is_empty() {
    changes = @changes_by_account(parts)
    prove every item in changes {
      @here.is_true_of(item, :claimed(claimed)) and not item.is_flow()
    }

    prove changes.count(item => item.is_flow()) == 0
    prove every figure: Figure {
      adjustment(items, figure) + adjustment(changes, figure)
        == rise(claimed.sources, claimed.results, figure)
    }

    items.append(changes)
  } else {
    shortfall = @here.shortfall_by_account(claimed, parts)
    prove every record in claimed.sources {
      not held_in(claimed.sources, record.account).is_empty()
        and shortfall.belongs_to(record.account)
    }

    items.push(shortfall)
  }

  items
}

// The claim's own item, which explains just the count.
fn Judge.claim_by_account(self, claimed: Claimed, parts: [Part]) -> Item {
  proved require claimed.is_well_formed() and Link.claimed(claimed).home() is none
  proved require is_division(parts, claimed.sources, claimed.results)
  claim @here.has_found(result) and result.names(claimed.sources, claimed.results)
  claim @here.is_ruling(result, claimed) and claimed.transfer.action is :split | :merge | :regroup
  claim result.is_shared_out() and every account: Text {
    every figure: Figure {
      result.change_to(account, figure)
        == if figure is :count {
          parts.sum(part => part.rise_in(account, figure))
            + unwritten_in(parts, account, claimed.unwritten.size)
        } else {
          0
        }
    }
  }

  Claimed { transfer, sources, results, unwritten, .. } = claimed
  cause = if transfer.is_hollow() or has_new_account(parts) {
    Cause.forbidden(transfer.action)
  } else {
    @ruling(transfer.action)
  }

  change = @here.recount(results.size + unwritten.size - sources.size)
  prove rise(sources, results, :count) == results.size - sources.size
  @here.item(cause, sources, results, change)
    .with_shares(counting(@here.recounts(parts), parts, unwritten.size))
}

// How each account's count changes, from the records that were found.
fn Checkpoint.recounts(self, parts: [Part]) -> List<Share> {
  claim result.size == parts.size
    and every at, share in result { share.account == parts[at].account }
  claim are_recounts(result, parts)

  shares = parts.map(part => Share {
    account: part.account,
    change: @recount(part.results.size - part.sources.size),
  })

  proof counts_are_shared(shares, parts)
  shares
}

// The item for the outputs that were never written, which takes each account's missing amounts.
fn Checkpoint.shortfall_by_account(self, claimed: Claimed, parts: [Part]) -> Item {
  proved require is_division(parts, claimed.sources, claimed.results)
  claim result.is_shared_out() and every account: Text {
    every figure: Figure {
      result.change_to(account, figure)
        == if figure is :count {
          -unwritten_in(parts, account, claimed.unwritten.size)
        } else {
          parts.sum(part => part.rise_in(account, figure))
        }
    }
  }

  claim @has_found(result) and result.names(claimed.sources, claimed.results)
  claim result.cause == :unwritten(claimed.unwritten)
  claim every part in parts { result.belongs_to(part.account) }
  claim every figure: Figure {
    result.change.figure(figure)
      == if figure is :count {
        -claimed.unwritten.size
      } else {
        rise(claimed.sources, claimed.results, figure)
      }
  }

  Claimed { sources, results, unwritten, .. } = claimed
  shares = parts.map(part => Share {
    account: part.account,
    change: Totals { ..@difference(part.sources, part.results), records: 0 },
  })

  shortfall = Totals { ..@difference(sources, results), records: -unwritten.size }
  @item(:unwritten(unwritten), sources, results, shortfall)
    .with_shares(counting(shares, parts, -unwritten.size))
}

// Outputs that were never written have no account, so they're counted in the first that has an
// input, or else in the first of all. There's a share for each part.
fn counting(take shares: List<Share>, parts: [Part], unwritten: Int) -> List<Share> {
  proved require shares.size == parts.size
    and every at, share in shares { share.account == parts[at].account }
  claim result.size == parts.size
    and every at, share in result { share.account == parts[at].account }
  claim every figure: Figure {
    share_total(result, figure)
      == share_total(old shares, figure) + if figure is :count { unwritten } else { 0 }
  }

  claim every account: Text {
    every figure: Figure {
      share_of(result, account, figure)
        == share_of(old shares, account, figure)
          + if figure is :count { unwritten_in(parts, account, unwritten) } else { 0 }
    }
  }

  var counted = shares
  counted[parts.find_where(part => not part.sources.is_empty()) else 0].change.records += unwritten
  counted
}

fn Judge.changes_by_account(self, parts: [Part]) -> List<Item> {
  claim every part in parts { @here.shows_changes(part.sources, part.results, result) }
  claim every item in result {
    @here.has_found(item)
      and any part in parts { @here.is_change_of(item, part.sources, part.results) }
  }

  claim every figure: Figure {
    adjustment(result, figure)
      == if figure is :count { 0 } else { parts.sum(part => part.rise(figure)) }
  }

  claim changes_parts(result, parts)

  var items = List<Item>()
  for at, part in parts {
    invariant changes_parts(items, parts[..at])

    changes = @changed_amounts(part.sources, part.results, part.account)
    proof stay_in_account(changes, part.account)
    items.append(changes)
  }

  items
}

// The claims above are written in terms of these definitions.

spec fn unwritten_in(parts: [Part], account: Text, unwritten: Int) -> Int {
  first = parts.get(parts.find_where(part => not part.sources.is_empty()) else 0)
  if first is some(part) and part.account == account { unwritten } else { 0 }
}

// The items change each part's account by the difference in its amounts.
spec fn changes_parts(items: [Item], parts: [Part]) -> Bool {
  (every item in items { item.is_shared_out() }) and every account: Text {
    every figure: Figure {
      adjustment_to(items, account, figure)
        == if figure is :count { 0 } else { parts.sum(part => part.rise_in(account, figure)) }
    }
  }
}

spec fn are_recounts(shares: [Share], parts: [Part]) -> Bool {
  every figure: Figure {
    share_total(shares, figure)
        == (if figure is :count { parts.sum(part => part.rise(figure)) } else { 0 })
      and every account: Text {
        share_of(shares, account, figure)
          == if figure is :count { parts.sum(part => part.rise_in(account, figure)) } else { 0 }
      }
  }
}
