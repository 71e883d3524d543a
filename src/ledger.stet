// Collects the stages' reports, and keeps only the latest attempt at each batch.

import ./bridge { Bridge, crossings_are_reconciled, same_totals }
import ./plan { Plan, PlanError }
import ./report { Report, Work, claimed_by, one_order, read_by, same_work, tell_alike, written_by }
import ./rules {
  checks_opening, clean_if_honest, crossings, honest_if_clean, is_honest_conversion, rules_follow,
}
import ./totals { Figure, Record, total }

// What the ledger keeps of a report. The report itself is only there for claims to speak of. A
// batch is in dispute once another report of the same attempt has differed from it.
type Batch { attempt: Int, work: Work, is_disputed: Bool = false, report: ProofOnly<Report> }
  claim @attempt == @report.attempt
  claim @work.holds(@report.inputs, @report.outputs, @report.transfers()) and @work.is_in_order()

// The batches are keyed by their stage's name and their own.
pub type Ledger { plan: Plan, batches: Map<(Text, Text), Batch> }
  claim every key, batch in @batches { key == (batch.report.stage, batch.report.batch) }
  claim every key, _ in @batches {
    any stage in @plan.stages { stage.name == key.0 }
  }
  claim @plan.stages.all_distinct(stage => stage.name)

// What became of a report. Only the first two change the ledger.
pub type Receipt =
  | accepted  // It's the first report of its batch.
  | replaced  // It takes the place of an earlier attempt.
  | repeated  // The ledger already has it.
  | outdated  // The ledger has a later attempt.

pub type ReportError =
  | unknown_stage(name: Text)
  | wrong_amounts(id: Text, found: Size, expected: Size)
  // Two reports of one attempt differ. Either could be the true one, so the batch is in dispute.
  | conflict(stage: Text, batch: Text, attempt: Int)

ReportError is Shown {
  fn text(self) -> Text {
    match self {
      :unknown_stage(name) => "the plan has no stage called {name}"
      :wrong_amounts(id, found, expected) =>
        "record {id} has {found.with_noun("amount", "amounts")}, but the plan calls for {expected}"
      :conflict(stage, batch, attempt) =>
        "{stage} has already reported attempt {attempt} of batch \"{batch}\", with other contents"
    }
  }
}

pub fn Ledger.new(take plan: Plan) -> Ledger fails PlanError {
  claim succeeds == (old plan).is_sound()
  claim if succeeds { result.plan == old plan and result.batches.is_empty() }

  plan.check()
  Ledger { plan, batches: Map() }
}

// Takes a report, which may come in any order and any number of times. What it claims isn't judged
// here, since a false claim belongs in the bridge.
pub fn Ledger.submit(edit self, report: Report) -> Receipt fails ReportError {
  // Each report gets the answer in README.md's table.
  claim if not (old self).fits(report) {
    fails :unknown_stage(_) or fails :wrong_amounts(_, _, _)
  } else if (old self).standing(report.stage, report.batch) is some(held) {
    if report.attempt > held.attempt {
      succeeds and result == :replaced
    } else if report.attempt < held.attempt {
      succeeds and result == :outdated
    } else if report.agrees_with(held) {
      succeeds and result == :repeated
    } else {
      fails :conflict(report.stage, report.batch, report.attempt)
    }
  } else {
    succeeds and result == :accepted
  }

  // Only a conflict starts a dispute, and only a higher attempt ends one.
  claim if succeeds and result is :accepted | :replaced {
    @standing(report.stage, report.batch) == report and not @is_disputed(report.stage, report.batch)
  } else if fails :conflict(_, _, _) {
    identical(@reports(), (old self).reports())
      and @standing(report.stage, report.batch) == (old self).standing(report.stage, report.batch)
      and @is_disputed(report.stage, report.batch)
  } else {
    identical(self, old self)
  }

  // No report disturbs the plan or another batch, or takes its own back to an earlier attempt.
  claim @plan == old @plan
  claim every other: (Text, Text) {
    other == (report.stage, report.batch)
      or identical(@batches.get(other), (old @batches).get(other))
  }

  @check(report)
  batch = Batch { attempt: report.attempt, work: report.work(), report: proof_only(report) }
  receipt = receipt_for(batch, @batches.get((report.stage, report.batch))) else {
    @batches[(report.stage, report.batch)].is_disputed = true
    fail :conflict(report.stage, report.batch, report.attempt)
  }

  if receipt is :accepted | :replaced { @batches[(report.stage, report.batch)] = batch }
  receipt
}

fn Ledger.check(self, report: Report) fails ReportError {
  if not @plan.stages.any(stage => stage.name == report.stage) { fail :unknown_stage(report.stage) }
  check_amounts(report.inputs, @plan.measures.size)
  check_amounts(report.outputs, @plan.measures.size)
}

fn check_amounts(records: [Record], expected: Size) fails ReportError {
  if records.first_where(record => record.amounts.size != expected) is some(record) {
    fail :wrong_amounts(record.id, record.amounts.size, expected)
  }
}

// Returns none if the two are different reports of the same attempt.
fn receipt_for(offered: Batch, held: read Batch?) -> Receipt? {
  claim if held is some(earlier) and offered.attempt == earlier.attempt {
    result == if offered.report.agrees_with(earlier.report) { Receipt.repeated } else { none }
  }

  earlier = held else return :accepted
  prove if offered.report.agrees_with(earlier.report) { offered.work == earlier.work } by {
    one_order(offered.work, earlier.work)
  }

  if offered.attempt > earlier.attempt { return :replaced }
  if offered.attempt < earlier.attempt { return :outdated }
  if offered.work == earlier.work { :repeated } else { none }
}

// A stage has sent no report. One that really had no records says so with an empty report.
pub data Unreported { stage: Text }

Unreported is Shown {
  fn text(self) -> Text { "{@stage} hasn't reported" }
}

// Two reports of the latest attempt at a batch differ, so there's no telling what the stage did.
pub data Disputed { stage: Text, batch: Text, attempt: Int }

Disputed is Shown {
  fn text(self) -> Text {
    "{@stage} sent conflicting reports of attempt {@attempt} of batch \"{@batch}\". "
      + "A higher attempt will settle it"
  }
}

// Reconciles the reports so far. More can be submitted afterward, for a new bridge.
pub fn Ledger.bridge(self) -> Bridge fails Unreported | Disputed {
  claim if any stage in @plan.stages { not @has_reported(stage.name) } {
    fails Unreported
  } else if @has_dispute() {
    fails Disputed(dispute) and @is_first_dispute(dispute)
  } else {
    succeeds
  }

  // The opening and closing figures count each report that stands once.
  claim if succeeds {
    result.plan == @plan and every figure: Figure {
      result.opening.figure(figure) == total(read_by(@reports(), @plan.stages[0].name), figure)
        and result.closing.figure(figure)
          == total(written_by(@reports(), @plan.stages[@plan.stages.size - 1].name), figure)
    }
  }

  claim if succeeds {
    result.spans(
      read_by(@reports(), @plan.stages[0].name),
      written_by(@reports(), @plan.stages[@plan.stages.size - 1].name),
    )
  }

  // The rules in rules.stet hold within each stage, and from each to the next.
  claim if succeeds {
    every crossing in crossings(@plan, @reports(), result.items) { crossing.keeps_the_rules() }
  }

  claim if succeeds { checks_opening(@plan, @reports(), result.items) }
  claim if succeeds { result.is_clean() == is_honest_conversion(@plan, @reports()) }

  works = @works()
  if @first_dispute() is some(dispute) { fail dispute }

  bridge = Bridge.of(@plan, works)
  proof same_totals(works[0].inputs, read_by(@reports(), @plan.stages[0].name))
  proof same_totals(
    works[works.size - 1].outputs,
    written_by(@reports(), @plan.stages[works.size - 1].name),
  )
  proof crossings_are_reconciled(@plan, @reports(), works, bridge.items)
  prove every crossing in crossings(@plan, @reports(), bridge.items) {
    crossing.keeps_the_rules()
  } by {
    rules_follow(crossing)
  }

  proof clean_if_honest(@plan, @reports(), bridge.items)
  proof honest_if_clean(@plan, @reports(), bridge.items)
  bridge
}

// Goes by the plan and the batches' names, so that the order of the reports makes no difference.
fn Ledger.first_dispute(self) -> Disputed? {
  claim if result is some(dispute) { @is_first_dispute(dispute) } else { not @has_dispute() }

  for at, stage in @plan.stages {
    invariant every earlier in @plan.stages[..at] {
      every batch: Text { not @is_disputed(earlier.name, batch) }
    }

    var names = List<Text>()
    for (owner, name), batch in @batches {
      invariant every other: Text {
        names.has(other) == (@is_disputed(stage.name, other) and not _rest.has((stage.name, other)))
      }

      if owner == stage.name and batch.is_disputed { names.push(name) }
    }

    if names.min() is some(name) {
      return Disputed {
        stage: stage.name,
        batch: name,
        attempt: @batches[(stage.name, name)].attempt,
      }
    }
  }

  prove every key, _ in @batches { not @is_disputed(key.0, key.1) }
  none
}

fn Ledger.works(self) -> List<Work> fails Unreported {
  claim fails == any stage in @plan.stages { not @has_reported(stage.name) }
  claim if succeeds {
    result.size == @plan.stages.size
      and every at, work in result { work.is_work_of(@reports(), @plan.stages[at].name) }
  }

  @plan.stages.map(stage => @work_of(stage.name))
}

// A stage's batches are taken together, so a claim may name records from any of them.
fn Ledger.work_of(self, stage: Str) -> Work fails Unreported {
  claim fails == not @has_reported(stage)
  claim if succeeds { result.is_work_of(@reports(), stage) }
  claim if succeeds {
    every figure: Figure {
      total(result.inputs, figure) == total(read_by(@reports(), stage), figure)
        and total(result.outputs, figure) == total(written_by(@reports(), stage), figure)
    }
  }

  if not @batches.any((key, _) => key.0 == stage) { fail Unreported { stage } }

  var work = Work { inputs: [], outputs: [], transfers: [] }
  spec var done = 0
  for (owner, _), batch in @batches {
    invariant done == @batches.size - _rest.size()
    invariant work.holds(
      read_by(@reports()[..done], stage),
      written_by(@reports()[..done], stage),
      claimed_by(@reports()[..done], stage),
    )

    prove @reports()[..done + 1] == @reports()[..done] + [batch.report]
    spec done += 1
    if owner != stage { continue }
    work.inputs.extend(batch.work.inputs)
    work.outputs.extend(batch.work.outputs)
    work.transfers.extend(batch.work.transfers)
  }

  work.sorted()
}

// The claims above are written in terms of these definitions.

// The report that counts for this batch, if there is one.
pub spec fn Ledger.standing(self, stage: Text, batch: Text) -> Report? {
  if @batches.get((stage, batch)) is some(held) { held.report } else { none }
}

pub spec fn Ledger.is_disputed(self, stage: Text, batch: Text) -> Bool {
  @batches.get((stage, batch)) is some(held) and held.is_disputed
}

spec fn Ledger.has_dispute(self) -> Bool {
  any _, batch in @batches { batch.is_disputed }
}

// It gives a disputed batch and its attempt. No stage earlier in the plan has such a batch, and its
// own stage has none whose name sorts first.
spec fn Ledger.is_first_dispute(self, dispute: Disputed) -> Bool {
  @is_disputed(dispute.stage, dispute.batch)
    and @standing(dispute.stage, dispute.batch)?.attempt == dispute.attempt
    and (every batch: Text {
      batch >= dispute.batch or not @is_disputed(dispute.stage, batch)
    })
    and any at, stage in @plan.stages {
      stage.name == dispute.stage and every earlier in @plan.stages[..at] {
        every batch: Text { not @is_disputed(earlier.name, batch) }
      }
    }
}

// Whether the ledger has this attempt at the report's batch, or a later one. No claim here uses it,
// but those of a program that imports the package may.
pub spec fn Ledger.has_reached(self, report: Report) -> Bool {
  @batches.get((report.stage, report.batch)) is some(held) and held.attempt >= report.attempt
}

pub spec fn Ledger.fits(self, report: Report) -> Bool {
  (any stage in @plan.stages { stage.name == report.stage })
    and every record in report.inputs + report.outputs {
      record.amounts.size == @plan.measures.size
    }
}

spec fn Ledger.has_reported(self, stage: Str) -> Bool {
  any key, _ in @batches { key.0 == stage }
}

// The reports that stand, one for each batch.
pub spec fn Ledger.reports(self) -> [Report] {
  @batches.entry_list().map(entry => entry.value.report)
}

pub proof fn each_batch_once(ledger: Ledger, report: Report) {
  claim ledger.reports().count_of(report)
    == if ledger.standing(report.stage, report.batch) == report { 1 } else { 0 }
}

// The bridge depends only on what each stage read, wrote and claimed, and not on the order of
// those, or on how they were divided into batches.
pub proof fn order_is_ignored(a: Ledger, b: Ledger) {
  require a.plan == b.plan
  require every stage in a.plan.stages { tell_alike(a.reports(), b.reports(), stage.name) }
  claim if a.bridge() returns first and b.bridge() returns second { identical(first, second) }

  if a.works() returns first and b.works() returns second {
    prove every at in 0..first.size { first[at] == second[at] } by {
      same_work(first[at], second[at], a.reports(), b.reports(), a.plan.stages[at].name)
    }
  }
}
