// Why shared_ids.stet finds each id that it should, and no other.

part of shared_ids

spec fn Makers.has_source(self, id: Text) -> Bool {
  any ids, _ in @origins { ids.has(id) }
}

spec fn Makers.has_any_source(self, sources: [Record]) -> Bool {
  any record in sources { @has_source(record.id) }
}

spec fn Makers.has_noted(self, before: Makers, sources: [Record], results: [Record]) -> Bool {
  (every id: Text {
    not @has_source(id) or before.has_source(id) or count_id(sources, id) > 0
  })
    and every id: Text {
      @has_noted_id(before, not before.has_any_source(sources), id, count_id(results, id))
    }
}

spec fn Makers.has_noted_id(self, before: Makers, is_new: Bool, id: Text, times: Int) -> Bool {
  outputs = times + Int(before.by_output.has(id))
  @by_output.has(id) == (outputs > 0)
    and if before.shared_ids.has(id) {
      @shared_ids.has(id)
    } else if outputs > 1 {
      @shared_ids.has(id) or not is_new
    } else {
      not @shared_ids.has(id)
    }
}

// It has noted the claims among the first `claims` links, and the pairs among the first `pairs`.
spec fn Makers.has_seen(self, links: [Link], claims: Int, pairs: Int) -> Bool {
  0 <= claims <= links.size and 0 <= pairs <= links.size and every id: Text {
    (used, made) = (tally(links[..claims], :used, id), tally(links[..claims], :made, id))
    kept = tally(links[..pairs], :kept, id)
    @by_output.has(id) == (made > 0)
      and (not @has_source(id) or used + kept > 0)
      and if made > 0 and made + kept > 1 {
        @shared_ids.has(id) or shares_a_source(links)
      } else {
        not @shared_ids.has(id)
      }
  }
}

proof fn seen_a_claim(before: Makers, after: Makers, links: [Link], at: Int) {
  require 0 <= at < links.size, before.has_seen(links, at, 0)
  require if links[at] is :claimed(claimed) {
    after.has_noted(before, claimed.sources, claimed.results)
  } else {
    identical(after, before)
  }

  claim after.has_seen(links, at + 1, 0)

  prove every id: Text {
    every role: Role { steps_on(links, at, role, id) }
  }

  if links[at] is :claimed(claimed)
      and claimed.sources.first_where(record => before.has_source(record.id)) is some(record) {
    prove count_id(claimed.sources, record.id) > 0
  }
}

proof fn seen_a_pair(before: Makers, after: Makers, links: [Link], at: Int) {
  require 0 <= at < links.size, before.has_seen(links, links.size, at), links[at].is_well_formed()
  require if links[at] is :kept(input, output) and before.by_output.has(output.id) {
    after.has_noted(before, [input], [output])
  } else {
    identical(after, before)
  }

  claim after.has_seen(links, links.size, at + 1)
}

spec fn steps_on(links: [Link], at: Int, role: Role, id: Text) -> Bool {
  0 <= at < links.size
    and tally(links[..at], role, id) + links[at].times(role, id)
      == tally(links[..at + 1], role, id)
      <= tally(links, role, id)
}
