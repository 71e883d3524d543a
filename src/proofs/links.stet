// What follows from a matching, for totals and for records that no claim names.

part of links

internal proof fn matching_balances(
  links: [Link],
  inputs: [Record],
  outputs: [Record],
  transfers: [Transfer],
  figure: Figure,
) {
  require is_matching(links, inputs, outputs, transfers)
  claim net(links, figure) == rise(inputs, outputs, figure)

  net_of_links(links, figure)
}

proof fn net_of_links(links: [Link], figure: Figure) {
  claim net(links, figure) == rise(sources_of(links), results_of(links), figure)
}

internal proof fn matching_shows_each(
  links: [Link],
  inputs: [Record],
  outputs: [Record],
  transfers: [Transfer],
  record: Record,
) {
  require is_matching(links, inputs, outputs, transfers)
  claim if not is_claimed(transfers, record.id) {
    untouched = min(inputs.count_of(record), outputs.count_of(record))
    links.count(link => link.misses(record)) == inputs.count_of(record) - untouched
      and links.count(link => link.adds(record)) == outputs.count_of(record) - untouched
  }

  if not is_claimed(transfers, record.id) {
    prove every link in links { link.leaves_out(record) } by {
      if link is :claimed(claimed) { prove transfers_of(links).has(claimed.transfer) }
    }

    count_unclaimed(links, record)
  }
}

spec fn Link.leaves_out(self, record: Record) -> Bool {
  if self is :claimed(claimed) {
    not claimed.sources.has(record) and not claimed.results.has(record)
  } else {
    @is_well_formed()
  }
}

proof fn count_unclaimed(links: [Link], record: Record) {
  require every link in links { link.leaves_out(record) }
  claim sources_of(links).count_of(record)
    == links.count_of(:kept(record, record)) + links.count(link => link.misses(record))
  claim results_of(links).count_of(record)
    == links.count_of(:kept(record, record)) + links.count(link => link.adds(record))
}
