// Works out which of a stage's outputs came from which of its inputs. Each record ends up in
// exactly one link, so that an error in one can't be offset by an error in another.

import ./choice { arrange, under }
import ./clashes { clashes, share_out }
import ./copies { Copies, Side, gains, pairs_by_role, pairs_gain, pairs_take_all }
import ./links {
  Claimed, Link, Role, divides, is_matching, results_of, sources_of, tally, transfers_of,
  wastes_nothing,
}
import ./report { Transfer, is_claimed }
import ./totals { Record, is_in_order }

// The claims take their records first, and what's left is paired by id. Where several records have
// one id, choice.stet decides which goes where. `changeable` has the positions of the measures that
// the stage may change.
internal fn link_records(
  inputs: [Record],
  outputs: [Record],
  transfers: [Transfer],
  changeable: [Size],
) -> List<Link> {
  proved require is_in_order(inputs) and is_in_order(outputs)
  claim is_matching(result, inputs, outputs, transfers)

  var pool = Pool { by_id: arrange(inputs, outputs, transfers, changeable) }
  var links = pool.take_all_claimed(transfers, changeable)
  links.reserve(pool.by_id.size)
  pool.pair_off(edit links)
  prove every id: Text { wastes_nothing(links, id) }

  links
}

// The records that aren't in a link yet.
type Pool { by_id: Map<Text, Copies> }
  claim every id, copies in @by_id { copies.all_have(id) }

// The claims take their copies in order, as a `Dealer` expects. Claims that clash are the
// exception, since their outputs are put in a new order here.
fn Pool.take_all_claimed(edit self, transfers: [Transfer], changeable: [Size]) -> List<Link> {
  claim transfers_of(result) == transfers
  claim every link in result { link is :claimed(_) and link.is_well_formed() }
  claim @gave(old self, sources_of(result), results_of(result))
  claim every id: Text { is_claimed(transfers, id) or @at(id) == (old self).at(id) }
  claim every id: Text { tally(result, :unread, id) == 0 or @at(id).inputs.is_empty() }
  claim every id: Text {
    tally(result, :unwritten, id) == 0 or @at(id).outputs.is_empty()
  }

  var claims = @take_all_inputs(transfers)
  @settle_clashes(edit claims, changeable)
  @take_all_outputs(edit claims)
  into_links(claims)
}

fn into_links(take claims: List<Claimed>) -> List<Link> {
  claim result == (old claims).map(claimed => Link.claimed(claimed))
  claim every record: Record {
    sources_of(result).count_of(record) == used(old claims, record)
      and results_of(result).count_of(record) == made(old claims, record)
  }

  var links = List<Link>()
  for at, claimed in take claims {
    invariant every record: Record {
      sources_of(links).count_of(record) == used((old claims)[..at], record)
        and results_of(links).count_of(record) == made((old claims)[..at], record)
    }

    links.push(:claimed(claimed))
  }

  links
}

fn Pool.take_all_inputs(edit self, transfers: [Transfer]) -> List<Claimed> {
  claim transfers_in(result) == transfers and @dealt(old self, [], result)

  var claims = List<Claimed>()
  for at, transfer in transfers {
    invariant transfers_in(claims) == transfers[..at] and @dealt(old self, [], claims)

    (sources, unread) = @take_each(transfer.sources, :inputs)
    claims.push(Claimed { transfer, sources, unread })
  }

  claims
}

// Where there aren't enough outputs to go round, the claims that are to have them go first.
fn Pool.settle_clashes(edit self, edit claims: List<Claimed>, changeable: [Size]) {
  proved require every claimed in claims { @is_serving(claimed) }
  claim transfers_in(claims) == transfers_in(old claims) and @dealt(old self, old claims, claims)

  for id, rivals in clashes(@by_id, claims) {
    invariant transfers_in(claims) == transfers_in(old claims)
    invariant @dealt(old self, old claims, claims)

    queue = share_out(@by_id[id].outputs, claims, rivals, changeable)
    @by_id[id].outputs = queue.copies
    for at in queue.turns {
      invariant transfers_in(claims) == transfers_in(old claims)
      invariant @dealt(old self, old claims, claims)

      @take_outputs(edit claims[at])
    }
  }
}

fn Pool.take_all_outputs(edit self, edit claims: List<Claimed>) {
  proved require every claimed in claims { @is_serving(claimed) }
  claim transfers_in(claims) == transfers_in(old claims) and @dealt(old self, old claims, claims)
  claim every claimed in claims { @has_served(claimed) }

  for at in 0..claims.size {
    invariant transfers_in(claims) == transfers_in(old claims)
    invariant @dealt(old self, old claims, claims)
    invariant every claimed in claims[..at] { @has_served(claimed) }

    @take_outputs(edit claims[at])
  }
}

// Does nothing if the claim already has some.
fn Pool.take_outputs(edit self, edit claimed: Claimed) {
  proved require @is_serving(claimed)
  claim claimed.transfer == old claimed.transfer and @has_served(claimed)
  claim @dealt(old self, [old claimed], [claimed])

  if claimed.is_made_up() or not claimed.results.is_empty() { return }

  (results, unwritten) = @take_each(claimed.transfer.results, :outputs)
  claimed.results = results
  claimed.unwritten = unwritten
}

// Returns the records that it found for these ids, and the ids for which none was left.
fn Pool.take_each(edit self, ids: [Text], side: Side) -> (List<Record>, List<Text>) {
  claim divides(ids, result.0, result.1)
  claim if side == :inputs { @gave(old self, result.0, []) } else { @gave(old self, [], result.0) }
  claim every id: Text { ids.has(id) or @at(id) == (old self).at(id) }
  claim every id in result.1 { @at(id).on(side).is_empty() }

  var found = List<Record>(), missing = List<Text>()
  for at, id in ids {
    invariant divides(ids[..at], found, missing)

    if @take_one(id, side) is some(record) { found.push(record) } else { missing.push(id) }
  }

  (found, missing)
}

fn Pool.take_one(edit self, id: Text, side: Side) -> Record? {
  claim every other: Text { other == id or @at(other) == (old self).at(other) }
  claim if result is some(record) {
    record.id == id
      and if side == :inputs {
        @gave(old self, [record], [])
      } else {
        @gave(old self, [], [record])
      }
  } else {
    @at(id).on(side).is_empty() and @gave(old self, [], [])
  }

  edit copies = try @by_id.get(id)
  copies.take_for_claim(side)
}

// Empties the pool into the links.
fn Pool.pair_off(edit self, edit links: List<Link>) {
  spec pool = old self

  claim transfers_of(links) == transfers_of(old links)
  claim every link in links { (old links).has(link) or link.is_well_formed() }
  claim every id: Text {
    every role: Role {
      tally(links, role, id) == tally(old links, role, id) + pool.at(id).due(role)
    }
  }

  claim every record: Record { gains(old links, links, pool.at(record.id), record) }

  for own, edit filed in @by_id {
    invariant every id, each in @by_id {
      each.all_have(id) and (not _rest.has(id) or each == pool.at(id))
    }

    invariant transfers_of(links) == transfers_of(old links)
    invariant every link in links { (old links).has(link) or link.is_well_formed() }
    invariant every id: Text {
      every role: Role {
        tally(links, role, id)
          == tally(old links, role, id) + if _rest.has(id) { 0 } else { pool.at(id).due(role) }
      }
    }

    invariant every record: Record {
      gains(
        old links,
        links,
        if _rest.has(record.id) { Copies {} } else { pool.at(record.id) },
        record,
      )
    }

    spec before = links
    spec copies = filed
    replace(edit filed, Copies {}).pair_off(edit links)
    spec added = links[before.size..]
    prove links == before + added
    proof pairs_take_all(copies, added)
    prove every id: Text {
      every role: Role {
        tally(added, role, id) == if id == own { copies.due(role) } else { 0 }
      }
    } by {
      pairs_by_role(copies, added, own, role, id)
    }

    prove every record: Record {
      gains(before, links, if record.id == own { copies } else { Copies {} }, record)
    } by {
      pairs_gain(copies, before, added, own, record)
    }
  }
}

// The claims above are written in terms of these definitions.

spec fn Pool.at(self, id: Text) -> Copies { under(@by_id, id) }

spec fn Pool.has_shrunk(self, before: Pool) -> Bool {
  every id: Text {
    @at(id).inputs.size <= before.at(id).inputs.size
      and @at(id).outputs.size <= before.at(id).outputs.size
  }
}

// The pool has what it had before, less these records.
spec fn Pool.gave(self, before: Pool, sources: [Record], results: [Record]) -> Bool {
  @has_shrunk(before) and every record: Record {
    (now, was) = (@at(record.id), before.at(record.id))
    now.inputs.count_of(record) + sources.count_of(record) == was.inputs.count_of(record)
      and now.outputs.count_of(record) + results.count_of(record) == was.outputs.count_of(record)
  }
}

// The pool has what it had before, less what the claims have gained since they were `earlier`. The
// ids that they don't name are untouched.
spec fn Pool.dealt(self, before: Pool, earlier: [Claimed], claims: [Claimed]) -> Bool {
  @has_shrunk(before)
    and (every claimed in claims { @is_serving(claimed) })
    and (every id: Text {
      is_claimed(transfers_in(claims), id) or @at(id) == before.at(id)
    })
    and every record: Record {
      (now, was) = (@at(record.id), before.at(record.id))
      now.inputs.count_of(record) + used(claims, record)
          == was.inputs.count_of(record) + used(earlier, record)
        and now.outputs.count_of(record) + made(claims, record)
          == was.outputs.count_of(record) + made(earlier, record)
    }
}

// The claim has taken its inputs, and maybe its outputs.
spec fn Pool.is_serving(self, claimed: Claimed) -> Bool {
  @has_served(claimed)
    or (claimed.results.is_empty()
      and claimed.unwritten.is_empty()
      and divides(claimed.transfer.sources, claimed.sources, claimed.unread)
      and every id in claimed.unread { @at(id).inputs.is_empty() })
}

// The claim has taken all its records, apart from those that the pool has run out of.
spec fn Pool.has_served(self, claimed: Claimed) -> Bool {
  claimed.is_well_formed()
    and (every id in claimed.unread { @at(id).inputs.is_empty() })
    and every id in claimed.unwritten { @at(id).outputs.is_empty() }
}

spec fn transfers_in(claims: [Claimed]) -> [Transfer] { claims.map(claimed => claimed.transfer) }

spec fn used(claims: [Claimed], record: Record) -> Int {
  claims.sum(claimed => claimed.sources.count_of(record))
}

spec fn made(claims: [Claimed], record: Record) -> Int {
  claims.sum(claimed => claimed.results.count_of(record))
}
