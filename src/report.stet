// What a stage says that it did.

import json { Json }

import ./plan { Action }
import ./totals { Figure, Record, total }

// A stage's explanation for records that didn't simply leave under the id they came in with. Each
// names records by their ids.
pub type Claim =
  | renamed(from: Text, to: Text)
  | split(from: Text, into: List<Text>)
  | merged(from: List<Text>, into: Text)
  | regrouped(from: List<Text>, into: List<Text>)
  | rejected(id: Text, reason: Text)
  | created(id: Text, reason: Text)

// A stage may report its work in several batches, which need different names. If it runs a batch
// again, it reports that under the same name with a higher attempt.
pub data Report {
  stage: Text,
  batch: Text = "",
  attempt: Int = 1,
  inputs: List<Record>,
  outputs: List<Record>,
  claims: List<Claim> = [],
}

Report is Json

// The report of a stage that only lists what's there, such as an extract of the source or target.
pub fn Report.extract(stage: Str, records: [Record]) -> Report {
  Report { stage, inputs: records, outputs: records }
}

// Every kind of claim in one form: the inputs with these ids became the outputs with those.
internal data Transfer { action: Action, sources: List<Text>, results: List<Text> }

// Whether it splits a record into nothing, or merges one from nothing.
internal fn Transfer.is_hollow(self) -> Bool {
  @action is :split | :merge | :regroup and (@sources.is_empty() or @results.is_empty())
}

internal spec fn is_claimed(transfers: [Transfer], id: Str) -> Bool {
  any transfer in transfers { transfer.sources.has(id) or transfer.results.has(id) }
}

fn Claim.transfer(self) -> Transfer {
  match self {
    :renamed(from, to) => Transfer { action: :rename, sources: [from], results: [to] }
    :split(from, into) => Transfer { action: :split, sources: [from], results: into.sorted() }
    :merged(from, into) => Transfer { action: :merge, sources: from.sorted(), results: [into] }
    :regrouped(from, into) => Transfer {
      action: :regroup,
      sources: from.sorted(),
      results: into.sorted(),
    }
    :rejected(id, reason) => Transfer { action: :reject(reason), sources: [id], results: [] }
    :created(id, reason) => Transfer { action: :create(reason), sources: [], results: [id] }
  }
}

// The contents of one or more reports. Everything is sorted, so that the order in which it was
// reported makes no difference.
internal data Work { inputs: List<Record>, outputs: List<Record>, transfers: List<Transfer> }

internal fn Work.sorted(take self) -> Work {
  claim is_permutation(result.inputs, old @inputs)
  claim is_permutation(result.outputs, old @outputs)

  var work = self
  work.inputs.sort()
  work.outputs.sort()
  work.transfers.sort_by(each => (each.sources[..], each.results[..], each.action.text()))
  work
}

internal fn Report.work(self) -> Work {
  claim is_permutation(result.inputs, @inputs)
  claim is_permutation(result.outputs, @outputs)

  Work {
    inputs: @inputs,
    outputs: @outputs,
    transfers: @claims.map(each => each.transfer()),
  }.sorted()
}
