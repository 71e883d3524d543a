// What a stage says that it did.

part proofs/report

import json { Json }

import ./plan { Action }
import ./totals { Record }

// A stage's explanation for records that didn't simply leave under the id they came in with. Each
// names records by their ids.
pub type Claim =
  | renamed(from: Text, to: Text)
  | split(from: Text, into: List<Text>)
  | merged(from: List<Text>, into: Text)
  | regrouped(from: List<Text>, into: List<Text>)
  | rejected(id: Text, reason: Text)
  | created(id: Text, reason: Text)

// A stage may report its work in several batches, which need different names. If it runs a batch
// again, it reports that under the same name with a higher attempt.
pub data Report {
  stage: Text,
  batch: Text = "",
  attempt: Int = 1,
  inputs: List<Record>,
  outputs: List<Record>,
  claims: List<Claim> = [],
}

Report is Json

// The report of a stage that only lists what's there, such as an extract of the source or target.
pub fn Report.extract(stage: Str, records: [Record]) -> Report {
  Report { stage, inputs: records, outputs: records }
}

// Every kind of claim in one form: the inputs with these ids became the outputs with those.
internal type Transfer {
  pub readonly action: Action,
  pub readonly sources: List<Text>,
  pub readonly results: List<Text>,
}
  claim match @action {
    :rename => @sources.size == 1 and @results.size == 1
    :reject(_) => @sources.size == 1 and @results.is_empty()
    :create(_) => @sources.is_empty() and @results.size == 1
    :split | :merge | :regroup => true
    :change(_) | :move(_, _) => false
  }

// Whether it splits a record into nothing, or merges one from nothing.
internal fn Transfer.is_hollow(self) -> Bool {
  @action is :split | :merge | :regroup and (@sources.is_empty() or @results.is_empty())
}

fn Transfer.is_before(self, other: Transfer) -> Bool {
  if @sources != other.sources { return @sources < other.sources }
  if @results != other.results { return @results < other.results }
  @action.sort_key() < other.action.sort_key()
}

// A claim that has to conserve amounts needs somewhere for them to come from and to go.
internal spec fn Transfer.has_both_sides(self) -> Bool {
  not @action.conserves() or (@sources.size > 0 and @results.size > 0)
}

internal spec fn is_claimed(transfers: [Transfer], id: Str) -> Bool {
  any transfer in transfers { transfer.sources.has(id) or transfer.results.has(id) }
}

internal spec fn times_used(transfers: [Transfer], id: Text) -> Int {
  transfers.sum(transfer => transfer.sources.count_of(id))
}

internal spec fn times_made(transfers: [Transfer], id: Text) -> Int {
  transfers.sum(transfer => transfer.results.count_of(id))
}

fn Claim.transfer(self) -> Transfer {
  claim result == @meaning()

  match self {
    :renamed(from, to) => Transfer { action: :rename, sources: [from], results: [to] }
    :split(from, into) => Transfer { action: :split, sources: [from], results: into.sorted() }
    :merged(from, into) => Transfer { action: :merge, sources: from.sorted(), results: [into] }
    :regrouped(from, into) => Transfer {
      action: :regroup,
      sources: from.sorted(),
      results: into.sorted(),
    }
    :rejected(id, reason) => Transfer { action: :reject(reason), sources: [id], results: [] }
    :created(id, reason) => Transfer { action: :create(reason), sources: [], results: [id] }
  }
}

// The contents of one or more reports. Everything is sorted, so that the order in which it was
// reported makes no difference.
internal data Work { inputs: List<Record>, outputs: List<Record>, transfers: List<Transfer> }

internal fn Work.sorted(take self) -> Work {
  claim result.holds(old @inputs, old @outputs, old @transfers)
  claim result.is_in_order()

  var work = self
  work.inputs.sort()
  work.outputs.sort()
  work.transfers.sort_with((a, b) => a.is_before(b))
  work
}

internal fn Report.work(self) -> Work {
  claim result.holds(@inputs, @outputs, @transfers())
  claim result.is_in_order()

  Work {
    inputs: @inputs,
    outputs: @outputs,
    transfers: @claims.map(each => each.transfer()),
  }.sorted()
}

// The claims above are written in terms of these definitions.

pub spec fn Claim.action(self) -> Action {
  match self {
    :renamed(_, _) => :rename
    :split(_, _) => :split
    :merged(_, _) => :merge
    :regrouped(_, _) => :regroup
    :rejected(_, reason) => :reject(reason)
    :created(_, reason) => :create(reason)
  }
}

pub spec fn Claim.sources(self) -> List<Text> {
  match self {
    :renamed(id, _) | :split(id, _) | :rejected(id, _) => [id]
    :merged(ids, _) | :regrouped(ids, _) => ids.sorted()
    :created(_, _) => []
  }
}

pub spec fn Claim.results(self) -> List<Text> {
  match self {
    :renamed(_, id) | :merged(_, id) | :created(id, _) => [id]
    :split(_, ids) | :regrouped(_, ids) => ids.sorted()
    :rejected(_, _) => []
  }
}

spec fn Claim.meaning(self) -> Transfer {
  Transfer { action: @action(), sources: @sources(), results: @results() }
}

internal spec fn Report.transfers(self) -> [Transfer] { @claims.map(each => each.meaning()) }

// The two have the same records and claims, each as many times, in any order.
pub spec fn Report.agrees_with(self, other: Report) -> Bool {
  is_permutation(@inputs, other.inputs)
    and is_permutation(@outputs, other.outputs)
    and is_permutation(@transfers(), other.transfers())
}

internal spec fn Work.holds(
  self,
  inputs: [Record],
  outputs: [Record],
  transfers: [Transfer],
) -> Bool {
  is_permutation(@inputs, inputs)
    and is_permutation(@outputs, outputs)
    and is_permutation(@transfers, transfers)
}

// All that these reports say a stage read, wrote and claimed.
pub spec fn read_by(reports: [Report], stage: Str) -> [Record] {
  reports.flat_map(report => if report.stage == stage { report.inputs } else { [] })
}

pub spec fn written_by(reports: [Report], stage: Str) -> [Record] {
  reports.flat_map(report => if report.stage == stage { report.outputs } else { [] })
}

internal spec fn claimed_by(reports: [Report], stage: Str) -> [Transfer] {
  reports.flat_map(report => if report.stage == stage { report.transfers() } else { [] })
}

pub spec fn tell_alike(a: [Report], b: [Report], stage: Str) -> Bool {
  is_permutation(read_by(a, stage), read_by(b, stage))
    and is_permutation(written_by(a, stage), written_by(b, stage))
    and is_permutation(claimed_by(a, stage), claimed_by(b, stage))
}

internal spec fn Work.is_work_of(self, reports: [Report], stage: Str) -> Bool {
  @holds(read_by(reports, stage), written_by(reports, stage), claimed_by(reports, stage))
    and @is_in_order()
}

internal spec fn Work.is_in_order(self) -> Bool {
  @inputs.sorted((a, b) => a < b)
    and @outputs.sorted((a, b) => a < b)
    and @transfers.sorted((a, b) => a.is_before(b))
}
