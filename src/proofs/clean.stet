// Why a bridge is clean exactly when its conversion was honest.

part of rules

// A link whose items are all permitted is a pair, or a permitted claim that found its records.
proof fn clean_link(checkpoint: Checkpoint, entry: Entry) {
  require checkpoint.tells(entry.link, entry.items),
    every item in entry.items { item.cause is :permitted(_) }
  claim entry.link is :claimed(_) | :kept(_, _) and finds_all(entry.link)
  claim if entry.link is :claimed(claimed) {
    checkpoint.allows(claimed.transfer.action) and claimed.transfer.has_both_sides()
  }
}

proof fn clean_counts(crossing: Crossing, listing: Listing, id: Text) {
  require crossing.is_shown_by(listing), crossing.is_clean(), has_own_ids(crossing.inputs)
  claim count_id(crossing.outputs, id) <= 1
  claim if is_claimed(crossing.transfers, id) {
    crossing.explains(id)
  } else {
    count_id(crossing.inputs, id) == count_id(crossing.outputs, id)
  }

  spec links = links_of(listing.entries)
  prove every entry in listing.entries {
    entry.link is :claimed(_) | :kept(_, _) and finds_all(entry.link)
  } by {
    entry_is_real(crossing, listing, entry)
    clean_link(crossing.checkpoint, entry)
  }

  prove tally(links, :lost, id) == 0 and tally(links, :extra, id) == 0
  prove every other: Text { tally(links, :used, other) + tally(links, :kept, other) <= 1 } by {
    roles_add_up(crossing, links, other)
  }

  prove listing.shared_ids.is_empty()
  roles_add_up(crossing, links, id)
  mentions_are_records(crossing, links, id)
  unclaimed_id(crossing.transfers, id)
}

proof fn clean_is_faithful(crossing: Crossing, sources: [Text], results: [Text]) {
  require crossing.is_clean()
  claim not crossing.shows_differences(sources, results) or crossing.is_faithful(sources, results)
}

proof fn clean_is_honest(crossing: Crossing, listing: Listing) {
  require crossing.is_shown_by(listing), crossing.is_clean(), has_own_ids(crossing.inputs)
  claim crossing.is_honest() and has_own_ids(crossing.outputs)

  changes_are_shown(crossing, listing)
  prove every id: Text {
    count_id(crossing.outputs, id) <= 1 and crossing.explains(id)
  } by {
    clean_counts(crossing, listing, id)
    clean_is_faithful(crossing, [id], [id])
  }

  prove every transfer in crossing.transfers { crossing.may_claim(transfer) } by {
    honest_ids_are_plain(crossing, transfer)

    entry_of_claim(crossing, listing, transfer)
    if listing.entries.first_where(
      entry => entry.link is :claimed(claimed) and claimed.transfer == transfer
    ) is some(entry) {
      entry_is_real(crossing, listing, entry)
      clean_link(crossing.checkpoint, entry)
    }
  }
}

proof fn clean_crossing(crossing: Crossing) {
  require crossing.keeps_the_rules(), crossing.is_clean(), has_own_ids(crossing.inputs)
  claim Crossing { ..crossing, items: [] }.is_honest() and has_own_ids(crossing.outputs)

  prove every listing: Listing {
    if crossing.is_shown_by(listing) { crossing.is_honest() and has_own_ids(crossing.outputs) }
  } by {
    clean_is_honest(crossing, listing)
  }
}

proof fn crossings_at(plan: Plan, reports: [Report], items: [Item], at: Int) {
  require 0 <= at < plan.stages.size
  claim crossings(plan, reports, items).has(within(plan, reports, items, at))
  claim at == 0 or crossings(plan, reports, items).has(arrival(plan, reports, items, at))

  prove crossings(plan, reports, items)[at] == within(plan, reports, items, at)
  prove at == 0
    or crossings(plan, reports, items)[plan.stages.size + at - 1]
      == arrival(plan, reports, items, at)
}

// Each clean stage hands the next one records with ids of their own.
proof fn honest_so_far(plan: Plan, reports: [Report], items: [Item], at: Int) {
  require 0 <= at < plan.stages.size, every item in items { item.cause is :permitted(_) }
  require has_own_ids(read_by(reports, plan.stages[0].name))
  require every crossing in crossings(plan, reports, items) { crossing.keeps_the_rules() }
  claim within(plan, reports, [], at).is_honest()
    and (at == 0 or arrival(plan, reports, [], at).is_honest())
  claim has_own_ids(written_by(reports, plan.stages[at].name))

  crossings_at(plan, reports, items, at)
  if at > 0 {
    honest_so_far(plan, reports, items, at - 1)
    clean_crossing(arrival(plan, reports, items, at))
  }

  clean_crossing(within(plan, reports, items, at))
}

internal proof fn honest_if_clean(plan: Plan, reports: [Report], items: [Item]) {
  require checks_opening(plan, reports, items)
  require every crossing in crossings(plan, reports, items) { crossing.keeps_the_rules() }
  claim if every item in items { item.cause is :permitted(_) } {
    is_honest_conversion(plan, reports)
  }

  if every item in items { item.cause is :permitted(_) } {
    prove every at in 0..plan.stages.size {
      within(plan, reports, [], at).is_honest()
        and (at == 0 or arrival(plan, reports, [], at).is_honest())
    } by {
      honest_so_far(plan, reports, items, at)
    }
  }
}

internal proof fn clean_if_honest(plan: Plan, reports: [Report], items: [Item]) {
  require checks_opening(plan, reports, items)
  require every crossing in crossings(plan, reports, items) { crossing.keeps_the_rules() }
  require every item in items {
    any stage in plan.stages { item.stage == stage.name }
  }

  claim if is_honest_conversion(plan, reports) {
    every item in items { item.cause is :permitted(_) }
  }

  if is_honest_conversion(plan, reports) {
    prove every item in items { item.cause is :permitted(_) } by {
      if plan.stages.find_where(stage => stage.name == item.stage) is some(at) {
        honest_stage(plan, reports, items, at)
      }
    }
  }
}

proof fn honest_stage(plan: Plan, reports: [Report], items: [Item], at: Int) {
  require 0 <= at < plan.stages.size
  require every crossing in crossings(plan, reports, items) { crossing.keeps_the_rules() }
  require every crossing in crossings(plan, reports, []) { crossing.is_honest() }
  claim within(plan, reports, items, at).is_clean()
  claim at == 0 or arrival(plan, reports, items, at).is_clean()

  crossings_at(plan, reports, items, at)
  crossings_at(plan, reports, [], at)
  honest_crossing(within(plan, reports, items, at), within(plan, reports, [], at))
  if at > 0 {
    honest_crossing(arrival(plan, reports, items, at), arrival(plan, reports, [], at))
  }
}

proof fn honest_crossing(crossing: Crossing, bare: Crossing) {
  require crossing.keeps_the_rules(),
    bare.is_honest(),
    identical(bare, Crossing { ..crossing, items: [] })
  claim crossing.is_clean()
}
