// The items for a claim that has no home. Nothing shows which of its records went where, so no move
// is listed, and each account has to balance by itself.

part of checkpoint

// These are the items that `items_at_home` lists, each divided among the claim's accounts.
fn Judge.items_by_account(self, claimed: Claimed) -> List<Item> {
  proved require claimed.is_well_formed() and Link.claimed(claimed).home() is none
  claim @here.tells(:claimed(claimed), result)
  claim bridges_accounts(result, claimed.sources, claimed.results)

  parts = divide(claimed.sources, claimed.results)
  var items = List<Item>()
  if not claimed.unread.is_empty() { items.push(@here.unread_by_account(claimed, parts)) }

  items.push(@own_item_by_account(claimed, parts))
  if not claimed.unwritten.is_empty() {
    shortfall = @here.unwritten_by_account(claimed, parts)
    prove every record in claimed.sources {
      not held_in(claimed.sources, record.account).is_empty()
        and shortfall.belongs_to(record.account)
    }

    items.push(shortfall)
  } else {
    changes = @changes_by_account(parts)
    prove every item in changes {
      @here.is_true_of(item, :claimed(claimed)) and not item.is_flow()
    }

    prove changes.count(item => item.is_flow()) == 0
    prove every figure: Figure {
      adjustment(items, figure) + adjustment(changes, figure)
        == rise(claimed.sources, claimed.results, figure)
    }

    items.append(changes)
  }

  items
}

fn Checkpoint.unread_by_account(self, claimed: Claimed, parts: [Part]) -> Item {
  claim @has_found(result) and result.names(claimed.sources, claimed.results)
  claim result.cause == :unread(claimed.unread) and result.changes_no_account()
  claim every figure: Figure { result.change.figure(figure) == 0 }

  change = Totals.zero(@measures.size)
  @unread_item(claimed).with_shares(parts.map(part => Share { account: part.account, change }))
}

// Each account's share is its change in the count.
fn Judge.own_item_by_account(self, claimed: Claimed, parts: [Part]) -> Item {
  proved require claimed.is_well_formed() and Link.claimed(claimed).home() is none
  proved require is_division(parts, claimed.sources, claimed.results)
  claim @here.has_found(result) and result.names(claimed.sources, claimed.results)
  claim @here.is_ruling(result, claimed) and claimed.transfer.action is :split | :merge | :regroup
  claim result.is_shared_out() and every account: Text {
    every figure: Figure {
      result.change_to(account, figure)
        == if figure is :count {
          parts.sum(part => part.rise_in(account, figure))
            + unwritten_in(parts, account, claimed.unwritten.size)
        } else {
          0
        }
    }
  }

  Claimed { sources, results, unwritten, .. } = claimed
  prove rise(sources, results, :count) == results.size - sources.size
  @own_item(claimed, is_stray: has_new_account(parts))
    .with_shares(with_unwritten(@here.recounts(parts), parts, unwritten.size))
}

// How each account's count changes, from the records that were found.
fn Checkpoint.recounts(self, parts: [Part]) -> List<Share> {
  claim result.size == parts.size
    and every at, share in result { share.account == parts[at].account }
  claim are_recounts(result, parts)

  shares = parts.map(part => Share {
    account: part.account,
    change: @recount(part.results.size - part.sources.size),
  })

  proof counts_are_shared(shares, parts)
  shares
}

// Each account's share is its own missing amounts.
fn Checkpoint.unwritten_by_account(self, claimed: Claimed, parts: [Part]) -> Item {
  proved require is_division(parts, claimed.sources, claimed.results)
  claim result.is_shared_out() and every account: Text {
    every figure: Figure {
      result.change_to(account, figure)
        == if figure is :count {
          -unwritten_in(parts, account, claimed.unwritten.size)
        } else {
          parts.sum(part => part.rise_in(account, figure))
        }
    }
  }

  claim @has_found(result) and result.names(claimed.sources, claimed.results)
  claim result.cause == :unwritten(claimed.unwritten)
  claim every part in parts { result.belongs_to(part.account) }
  claim every figure: Figure {
    result.change.figure(figure)
      == if figure is :count {
        -claimed.unwritten.size
      } else {
        rise(claimed.sources, claimed.results, figure)
      }
  }

  shares = parts.map(part => Share {
    account: part.account,
    change: Totals { ..@difference(part.sources, part.results), records: 0 },
  })

  @unwritten_item(claimed).with_shares(with_unwritten(shares, parts, -claimed.unwritten.size))
}

// Adds the outputs that were never written to the count of one share. They have no account, so it's
// the first that has an input, or else the first of all. There's a share for each part.
fn with_unwritten(take shares: List<Share>, parts: [Part], unwritten: Int) -> List<Share> {
  proved require shares.size == parts.size
    and every at, share in shares { share.account == parts[at].account }
  claim result.size == parts.size
    and every at, share in result { share.account == parts[at].account }
  claim every figure: Figure {
    share_total(result, figure)
      == share_total(old shares, figure) + if figure is :count { unwritten } else { 0 }
  }

  claim every account: Text {
    every figure: Figure {
      share_of(result, account, figure)
        == share_of(old shares, account, figure)
          + if figure is :count { unwritten_in(parts, account, unwritten) } else { 0 }
    }
  }

  var counted = shares
  counted[parts.find_where(part => not part.sources.is_empty()) else 0].change.records += unwritten
  counted
}

fn Judge.changes_by_account(self, parts: [Part]) -> List<Item> {
  claim every part in parts { @here.shows_changes(part.sources, part.results, result) }
  claim every item in result {
    @here.has_found(item)
      and any part in parts { @here.is_change_of(item, part.sources, part.results) }
  }

  claim every figure: Figure {
    adjustment(result, figure)
      == if figure is :count { 0 } else { parts.sum(part => part.rise(figure)) }
  }

  claim changes_parts(result, parts)

  var items = List<Item>()
  for at, part in parts {
    invariant changes_parts(items, parts[..at])

    changes = @changed_amounts(part.sources, part.results, part.account)
    proof stay_in_account(changes, part.account)
    items.append(changes)
  }

  items
}

// The claims above are written in terms of these definitions.

spec fn unwritten_in(parts: [Part], account: Text, unwritten: Int) -> Int {
  first = parts.get(parts.find_where(part => not part.sources.is_empty()) else 0)
  if first is some(part) and part.account == account { unwritten } else { 0 }
}

// The items change each part's account by the difference in its amounts.
spec fn changes_parts(items: [Item], parts: [Part]) -> Bool {
  (every item in items { item.is_shared_out() }) and every account: Text {
    every figure: Figure {
      adjustment_to(items, account, figure)
        == if figure is :count { 0 } else { parts.sum(part => part.rise_in(account, figure)) }
    }
  }
}

spec fn are_recounts(shares: [Share], parts: [Part]) -> Bool {
  every figure: Figure {
    share_total(shares, figure)
        == (if figure is :count { parts.sum(part => part.rise(figure)) } else { 0 })
      and every account: Text {
        share_of(shares, account, figure)
          == if figure is :count { parts.sum(part => part.rise_in(account, figure)) } else { 0 }
      }
  }
}
