// Records, and the exact totals of their counts and amounts.

import json { Json }

// One row. It has an amount for each of the plan's measures, in the plan's order and in the
// measure's smallest unit, such as cents. If it names no account, it's in the one whose name is
// empty.
pub data Record { id: Text, amounts: List<Int> = [], account: Text = "" }

Record is Ordered
Record is Json { omits_defaults = true }

// A count of records and a total for each measure, or a change in those. The totals are wider than
// a record's amounts, so that no number of records can overflow them.
pub data Totals { records: Int, amounts: List<i128> }

Totals is Json

// One column of a bridge. Claims use this to speak of the count and of each amount at once.
pub type Figure = count | amount(Size)

pub spec fn Record.figure(self, figure: Figure) -> Int {
  match figure {
    :count => 1
    :amount(measure) => if measure < @amounts.size { @amounts[measure] } else { 0 }
  }
}

pub spec fn Totals.figure(self, figure: Figure) -> Int {
  match figure {
    :count => @records
    :amount(measure) => if measure < @amounts.size { @amounts[measure] } else { 0 }
  }
}

pub spec fn total(records: [Record], figure: Figure) -> Int {
  records.sum(record => record.figure(figure))
}

// How many of the records have this id.
pub spec fn count_id(records: [Record], id: Text) -> Int {
  records.count(record => record.id == id)
}

pub spec fn with_id(records: [Record], id: Text) -> [Record] {
  records.filter(record => record.id == id)
}

pub spec fn ids_of(records: [Record]) -> [Text] { records.map(record => record.id) }

internal spec fn is_in_order(records: [Record]) -> Bool { records.sorted((a, b) => a < b) }

// How much a figure rose from one list of records to another.
pub spec fn rise(before: [Record], after: [Record], figure: Figure) -> Int {
  total(after, figure) - total(before, figure)
}

internal fn Totals.zero(width: Size) -> Totals {
  claim result.amounts.size == width
  claim every figure: Figure { result.figure(figure) == 0 }

  Totals { records: 0, amounts: List.filled(width, i128(0)) }
}

internal fn Totals.is_zero(self) -> Bool { @records == 0 and @amounts.all(amount => amount == 0) }

internal fn Totals.of(records: [Record], width: Size) -> Totals {
  claim result.amounts.size == width
  claim result.records == records.size
  claim every record in records { record.amounts.size == width }
  claim every figure: Figure { result.figure(figure) == total(records, figure) }

  var totals = Totals.zero(width)
  for record in records { totals.include(record) }
  totals
}

internal fn Totals.include(edit self, record: Record) {
  require record.amounts.size == @amounts.size
  claim @amounts.size == old @amounts.size
  claim every figure: Figure {
    @figure(figure) == (old self).figure(figure) + record.figure(figure)
  }

  @records += 1
  for measure, amount in record.amounts { @amounts[measure] += amount }
}

pub fn Totals.plus(self, other: Totals) -> Totals {
  require other.amounts.size == @amounts.size
  claim result.amounts.size == @amounts.size
  claim every figure: Figure {
    result.figure(figure) == @figure(figure) + other.figure(figure)
  }

  Totals {
    records: @records + other.records,
    amounts: List.filled_by(@amounts.size, measure => @amounts[measure] + other.amounts[measure]),
  }
}

pub fn Totals.minus(self, other: Totals) -> Totals {
  require other.amounts.size == @amounts.size
  claim result.amounts.size == @amounts.size
  claim every figure: Figure {
    result.figure(figure) == @figure(figure) - other.figure(figure)
  }

  Totals {
    records: @records - other.records,
    amounts: List.filled_by(@amounts.size, measure => @amounts[measure] - other.amounts[measure]),
  }
}
