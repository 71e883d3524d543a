// Decides each link's items, and which of them are discrepancies. moves.stet lists a link's moves,
// and by_account.stet takes the claims that have no home.

part of checkpoint

// Rules on what was done at a checkpoint. A stage may be permitted thousands of moves, so what's
// allowed there is kept as a set.
type Judge { here: Checkpoint, allowed: Set<Action> }
  claim every action: Action { @allowed.has(action) == @here.allows(action) }

// A stage's permissions start once it has read its records.
fn Judge.new(here: Checkpoint) -> Judge {
  Judge { here, allowed: if here.place == :within { Set.of(here.stage.may) } else { Set() } }
}

fn Judge.ruling(self, action: Action) -> Cause {
  if @allowed.has(action) { :permitted(action) } else { :forbidden(action) }
}

fn Judge.items_for(self, link: Link) -> List<Item> {
  proved require link.is_well_formed()
  claim @here.tells(link, result)
  claim bridges_accounts(result, link.sources(), link.results())

  match link {
    :claimed(claimed) => @judge_claim(claimed)
    :kept(before, after) => @judge_kept(before, after)
    :lost(record) => [@here.whole_item(:lost, [record], []).in_account(record.account)]
    :unexpected(record) => [@here.whole_item(:unexpected, [], [record]).in_account(record.account)]
    :duplicated(record) => [@here.whole_item(:duplicated, [], [record]).in_account(record.account)]
  }
}

fn Judge.judge_kept(self, before: Record, after: Record) -> List<Item> {
  proved require before.id == after.id
  claim @here.tells(:kept(before, after), result)
  claim bridges_accounts(result, [before], [after])

  if before == after { return [] }
  var items = @changed_amounts([before], [after], before.account)
  proof stay_in_account(items, before.account)
  items.append(@moves_out([before], [after], before.account))
  items
}

fn Judge.judge_claim(self, claimed: Claimed) -> List<Item> {
  proved require claimed.is_well_formed()
  claim @here.tells(:claimed(claimed), result)
  claim bridges_accounts(result, claimed.sources, claimed.results)

  Claimed { sources, results, unwritten, .. } = claimed
  account = home_of(sources, results, lacks_output: not unwritten.is_empty())
    else return @judge_by_account(claimed)
  var items = @moves_in(sources, account)
  spec before = items
  own = @judge_at_home(claimed, account)
  after = @moves_out(sources, results, account)
  proof moves_add_nothing(@here, :claimed(claimed), before, own, after)
  proof stay_in_account(own, account)
  items.append(own)
  items.append(after)
  items
}

// Judges a claim as if all its records were in one account.
fn Judge.judge_at_home(self, claimed: Claimed, account: Str) -> List<Item> {
  proved require claimed.is_well_formed() and Link.claimed(claimed).home() is not none
  claim @here.adds_up(:claimed(claimed), result) and are_all_in(result, account)
  claim not Link.claimed(claimed).must_conserve()
    or @here.shows_changes(claimed.sources, claimed.results, result)

  Claimed { sources, results, unread, .. } = claimed
  if unread.is_empty() { return @judge_found(claimed, account) }

  no_change = Totals.zero(@here.measures.size)
  var items: List<Item> = [
    @here.item(:unread(unread), sources, results, no_change).in_account(account),
  ]
  if sources.size + results.size > 0 { items.append(@judge_found(claimed, account)) }
  items
}

// Judges a claim by the inputs that were found for it.
fn Judge.judge_found(self, claimed: Claimed, account: Str) -> List<Item> {
  proved require Link.claimed(claimed).home() is not none
  claim @here.judges(claimed, result) and are_all_in(result, account)
  claim not Link.claimed(claimed).must_conserve()
    or @here.shows_changes(claimed.sources, claimed.results, result)

  Claimed { transfer, sources, results, unwritten, .. } = claimed

  // No stage may make a hollow claim, which would get round the need for a permitted reason.
  cause = if transfer.is_hollow() {
    Cause.forbidden(transfer.action)
  } else {
    @ruling(transfer.action)
  }

  // Only a rejection or a creation explains amounts. Other claims explain just the count.
  if transfer.action is :reject(_) | :create(_) and unwritten.is_empty() {
    return [@here.whole_item(cause, sources, results).in_account(account)]
  }

  claimed_change = @here.recount(results.size + unwritten.size - sources.size)
  var items: List<Item> = [@here.item(cause, sources, results, claimed_change).in_account(account)]
  if unwritten.is_empty() {
    items.append(@changed_amounts(sources, results, account))
  } else {
    shortfall = @here.difference(sources, results).minus(claimed_change)
    items.push(@here.item(:unwritten(unwritten), sources, results, shortfall).in_account(account))
  }

  items
}

// Returns an item for each measure whose total differs.
fn Judge.changed_amounts(self, sources: [Record], results: [Record], account: Str) -> List<Item> {
  claim @here.shows_changes(sources, results, result) and are_all_in(result, account)
  claim every item in result {
    @here.has_found(item) and @here.is_change_of(item, sources, results)
  }

  claim every record in sources + results { record.amounts.size == @here.measures.size }
  claim every figure: Figure {
    adjustment(result, figure) == if figure is :count { 0 } else { rise(sources, results, figure) }
  }

  difference = @here.difference(sources, results)
  var items = List<Item>()
  for measure, amount in difference.amounts {
    invariant every figure: Figure {
      adjustment(items, figure)
        == if figure is :amount(done) and done < measure { difference.figure(figure) } else { 0 }
    }

    if amount == 0 { continue }
    var change = Totals.zero(@here.measures.size)
    change.amounts[measure] = amount
    item = @here.item(@ruling(:change(@here.measures[measure])), sources, results, change)
    items.push(item.in_account(account))
  }

  items
}
