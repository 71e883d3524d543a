// How a stage's inputs and outputs can be tied to each other, and what makes that fair.

part proofs/links

import ./accounts { home }
import ./report { Transfer, is_claimed }
import ./totals { Figure, Record, count_id, ids_of, rise }

internal type Link =
  | claimed(Claimed)
  | kept(before: Record, after: Record)  // It kept its id, though maybe not its amounts.
  | lost(Record)
  | unexpected(Record)
  | duplicated(Record)  // An unexpected output whose id another output has too.

// A claim, with the records that were found for its ids, and the ids for which none was left.
internal data Claimed {
  transfer: Transfer,
  sources: List<Record> = [],
  results: List<Record> = [],
  unread: List<Text> = [],
  unwritten: List<Text> = [],
}

// Whether it names inputs, and none of them was found. Such a claim can't vouch for any output.
internal fn Claimed.is_made_up(self) -> Bool { @sources.is_empty() and not @unread.is_empty() }

// Each input, output and claim is in exactly one link. A claim only goes without a record if none
// is left, and a record is only lost if no output with its id is left.
internal spec fn is_matching(
  links: [Link],
  inputs: [Record],
  outputs: [Record],
  transfers: [Transfer],
) -> Bool {
  is_permutation(sources_of(links), inputs)
    and is_permutation(results_of(links), outputs)
    and is_permutation(transfers_of(links), transfers)
    and (every link in links { link.is_well_formed() })
    and (every id: Text { wastes_nothing(links, id) })
    // A copy that came through untouched isn't mistaken for one that didn't.
    and every record: Record {
      is_claimed(transfers, record.id)
        or links.count_of(:kept(record, record))
          == min(inputs.count_of(record), outputs.count_of(record))
    }
}

internal spec fn Link.is_well_formed(self) -> Bool {
  match self {
    :claimed(claimed) => claimed.is_well_formed()
    :kept(before, after) => before.id == after.id
    :lost(_) | :unexpected(_) | :duplicated(_) => true
  }
}

// Each id that the claim names has a record, or else is listed as having none.
internal spec fn Claimed.is_well_formed(self) -> Bool {
  divides(@transfer.sources, @sources, @unread)
    and if @sources.is_empty() and not @unread.is_empty() {
      @results.is_empty() and @unwritten.is_empty()
    } else {
      divides(@transfer.results, @results, @unwritten)
    }
}

internal spec fn divides(ids: [Text], found: [Record], missing: [Text]) -> Bool {
  (every id: Text {
    ids.count_of(id) == count_id(found, id) + missing.count_of(id)
  })
    and ids.size == found.size + missing.size
    and (not missing.is_empty() or ids_of(found) == ids)
}

internal spec fn wastes_nothing(links: [Link], id: Text) -> Bool {
  (kept, lost, extra) = (tally(links, :kept, id), tally(links, :lost, id), tally(links, :extra, id))
  (tally(links, :unread, id) == 0 or kept + lost == 0)
    and (tally(links, :unwritten, id) == 0 or kept + extra == 0)
    and (lost == 0 or extra == 0)
}

// The ways in which a link can have an id.
internal type Role = used | made | unread | unwritten | kept | lost | extra

internal spec fn tally(links: [Link], role: Role, id: Text) -> Int {
  claim result >= 0

  links.sum(link => link.times(role, id))
}

internal spec fn Link.times(self, role: Role, id: Text) -> Int {
  claim result >= 0

  match self {
    :claimed(claimed) => match role {
      :used => count_id(claimed.sources, id)
      :made => count_id(claimed.results, id)
      :unread => claimed.unread.count_of(id)
      :unwritten => claimed.unwritten.count_of(id)
      :kept | :lost | :extra => 0
    }
    :kept(record, _) => Int(role == :kept and record.id == id)
    :lost(record) => Int(role == :lost and record.id == id)
    :unexpected(record) | :duplicated(record) => Int(role == :extra and record.id == id)
  }
}

internal spec fn Link.sources(self) -> List<Record> {
  match self {
    :claimed(claimed) => claimed.sources
    :kept(record, _) | :lost(record) => [record]
    :unexpected(_) | :duplicated(_) => []
  }
}

internal spec fn Link.results(self) -> List<Record> {
  match self {
    :claimed(claimed) => claimed.results
    :kept(_, record) | :unexpected(record) | :duplicated(record) => [record]
    :lost(_) => []
  }
}

// Whether records came or went. None do if a claim's inputs are all made up.
internal spec fn Link.is_flow(self) -> Bool {
  match self {
    :claimed(claimed) =>
      claimed.unread.is_empty() or claimed.sources.size + claimed.results.size > 0
    :kept(_, _) => false
    :lost(_) | :unexpected(_) | :duplicated(_) => true
  }
}

// Whether its two sides ought to have the same amounts. They needn't if an output is missing.
internal spec fn Link.must_conserve(self) -> Bool {
  match self {
    :claimed(claimed) => claimed.transfer.action.conserves() and claimed.unwritten.is_empty()
    :kept(_, _) => true
    :lost(_) | :unexpected(_) | :duplicated(_) => false
  }
}

// The account that its items belong to, if README.md's rules for what has moved give it one.
internal spec fn Link.home(self) -> Text? {
  home(@sources(), @results(), self is :claimed(claimed) and not claimed.unwritten.is_empty())
}

internal spec fn Link.transfers(self) -> List<Transfer> {
  if self is :claimed(claimed) { [claimed.transfer] } else { [] }
}

internal spec fn sources_of(links: [Link]) -> [Record] { links.flat_map(link => link.sources()) }
internal spec fn results_of(links: [Link]) -> [Record] { links.flat_map(link => link.results()) }

internal spec fn transfers_of(links: [Link]) -> [Transfer] {
  links.flat_map(link => link.transfers())
}

// How much a figure rises across the link.
internal spec fn Link.net(self, figure: Figure) -> Int {
  match self {
    :claimed(claimed) => rise(claimed.sources, claimed.results, figure)
    :kept(before, after) => after.figure(figure) - before.figure(figure)
    :lost(record) => -record.figure(figure)
    :unexpected(record) | :duplicated(record) => record.figure(figure)
  }
}

internal spec fn net(links: [Link], figure: Figure) -> Int { links.sum(link => link.net(figure)) }

// The link shows that this input didn't come out as it was.
internal spec fn Link.misses(self, record: Record) -> Bool {
  self == :lost(record)
    or (self is :kept(before, after)
      and before == record
      and after.id == record.id
      and after != record)
}

// The link shows that this output didn't go in as it is.
internal spec fn Link.adds(self, record: Record) -> Bool {
  self == :unexpected(record)
    or self == :duplicated(record)
    or (self is :kept(before, after)
      and after == record
      and before.id == record.id
      and before != record)
}
