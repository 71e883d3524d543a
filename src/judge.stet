// Decides each link's items, and which of them are discrepancies. moves.stet lists a link's moves,
// and by_account.stet takes the claims that have no home.

part of checkpoint

// Rules on what was done at a checkpoint. A stage may be permitted thousands of moves, so what's
// allowed there is kept as a set.
type Judge { here: Checkpoint, allowed: Set<Action> }
  claim every action: Action { @allowed.has(action) == @here.allows(action) }

// A stage's permissions start once it has read its records.
fn Judge.new(here: Checkpoint) -> Judge {
  Judge { here, allowed: if here.place == :within { Set.of(here.stage.may) } else { Set() } }
}

fn Judge.ruling(self, action: Action) -> Cause {
  if @allowed.has(action) { :permitted(action) } else { :forbidden(action) }
}

fn Judge.items_for(self, link: Link) -> List<Item> {
  proved require link.is_well_formed()
  claim @here.tells(link, result)
  claim bridges_accounts(result, link.sources(), link.results())

  match link {
    :claimed(claimed) => @items_for_claim(claimed)
    :kept(before, after) => @items_for_pair(before, after)
    :lost(record) => [@here.whole_item(:lost, [record], []).in_account(record.account)]
    :unexpected(record) => [@here.whole_item(:unexpected, [], [record]).in_account(record.account)]
    :duplicated(record) => [@here.whole_item(:duplicated, [], [record]).in_account(record.account)]
  }
}

fn Judge.items_for_pair(self, before: Record, after: Record) -> List<Item> {
  proved require before.id == after.id
  claim @here.tells(:kept(before, after), result)
  claim bridges_accounts(result, [before], [after])

  if before == after { return [] }
  var items = @changed_amounts([before], [after], before.account)
  proof stay_in_account(items, before.account)
  items.append(@moves_out([before], [after], before.account))
  items
}

fn Judge.items_for_claim(self, claimed: Claimed) -> List<Item> {
  proved require claimed.is_well_formed()
  claim @here.tells(:claimed(claimed), result)
  claim bridges_accounts(result, claimed.sources, claimed.results)

  Claimed { sources, results, unwritten, .. } = claimed
  account = home_of(sources, results, lacks_output: not unwritten.is_empty())
    else return @items_by_account(claimed)
  var items = @moves_in(sources, account)
  spec before = items
  own = @items_at_home(claimed, account)
  after = @moves_out(sources, results, account)
  proof moves_add_nothing(@here, :claimed(claimed), before, own, after)
  proof stay_in_account(own, account)
  items.append(own)
  items.append(after)
  items
}

// All of a claim's items but its moves, as if all its records were in this account.
fn Judge.items_at_home(self, claimed: Claimed, account: Str) -> List<Item> {
  proved require claimed.is_well_formed() and Link.claimed(claimed).home() is not none
  claim @here.adds_up(:claimed(claimed), result) and are_all_in(result, account)
  claim not Link.claimed(claimed).must_conserve()
    or @here.shows_changes(claimed.sources, claimed.results, result)

  Claimed { transfer, sources, results, unread, unwritten } = claimed
  var items = List<Item>()
  if not unread.is_empty() { items.push(@here.unread_item(claimed).in_account(account)) }
  if claimed.is_made_up() { return items }

  items.push(@own_item(claimed, is_stray: false).in_account(account))
  if not unwritten.is_empty() {
    items.push(@here.unwritten_item(claimed).in_account(account))
  } else if transfer.action is not :reject(_) | :create(_) {
    items.append(@changed_amounts(sources, results, account))
  }

  items
}

// The next three are a claim's items whether or not it has a home, so they're in no account yet.

// The item for what the claim says that it did. It `is_stray` if it has no home, and writes to an
// account that none of its inputs has.
fn Judge.own_item(self, claimed: Claimed, is_stray: Bool) -> Item {
  Claimed { transfer, sources, results, unwritten, .. } = claimed

  // No stage may make a hollow claim, which would get round the need for a permitted reason.
  cause = if transfer.is_hollow() or is_stray {
    Cause.forbidden(transfer.action)
  } else {
    @ruling(transfer.action)
  }

  // Only a rejection or a creation explains amounts. Other claims explain just the count.
  if transfer.action is :reject(_) | :create(_) and unwritten.is_empty() {
    @here.whole_item(cause, sources, results)
  } else {
    @here.item(cause, sources, results, @here.recount(results.size + unwritten.size - sources.size))
  }
}

// The item for the inputs that weren't read, which changes nothing.
fn Checkpoint.unread_item(self, claimed: Claimed) -> Item {
  @item(:unread(claimed.unread), claimed.sources, claimed.results, Totals.zero(@measures.size))
}

// The item for the outputs that were never written, which takes the claim's missing amounts.
fn Checkpoint.unwritten_item(self, claimed: Claimed) -> Item {
  Claimed { sources, results, unwritten, .. } = claimed
  shortfall = Totals { ..@difference(sources, results), records: -unwritten.size }
  @item(:unwritten(unwritten), sources, results, shortfall)
}

// Returns an item for each measure whose total differs.
fn Judge.changed_amounts(self, sources: [Record], results: [Record], account: Str) -> List<Item> {
  claim @here.shows_changes(sources, results, result) and are_all_in(result, account)
  claim every item in result {
    @here.has_found(item) and @here.is_change_of(item, sources, results)
  }

  claim every record in sources + results { record.amounts.size == @here.measures.size }
  claim every figure: Figure {
    adjustment(result, figure) == if figure is :count { 0 } else { rise(sources, results, figure) }
  }

  difference = @here.difference(sources, results)
  var items = List<Item>()
  for measure, amount in difference.amounts {
    invariant every figure: Figure {
      adjustment(items, figure)
        == if figure is :amount(done) and done < measure { difference.figure(figure) } else { 0 }
    }

    if amount == 0 { continue }
    var change = Totals.zero(@here.measures.size)
    change.amounts[measure] = amount
    item = @here.item(@ruling(:change(@here.measures[measure])), sources, results, change)
    items.push(item.in_account(account))
  }

  items
}
