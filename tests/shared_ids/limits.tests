// The choice among records that share an id holds up to the search's limits, as README.md gives
// them.

import reconcile { Claim, Record, Report }
import ../../src/samples { rows }
import ../conversions { blame, bridge_of, claims_only, lines, load }
import ./helpers { both_ways, may_claim }

fn is_shown_nothing(report: Report) -> Bool {
  both_ways(report).all(line => not line.contains("changed") and not line.contains("moved"))
}

test "ten lines with one id can be merged five each in any way" {
  amounts = List.filled_by(10, line => 100 << line)
  inputs = amounts.map(amount => "k={amount}").join(" ")
  five = List<Text>.filled(5, "k")
  for chosen in 0..1024 {
    lines = List.filled_by(10, line => line).filter(line => (chosen >> line) % 2 == 1)
    if lines.size != 5 { continue }
    total = lines.sum(line => amounts[line])
    outputs = "x={total} y={amounts.sum() - total}"
    expect blame(load(inputs, outputs, [:merged(five, "x"), :merged(five, "y")])) == []
  }
}

test "fourteen lines with one id can be divided between two merges" {
  amounts = List.filled_by(14, line => 100 << line)
  total = amounts[each(0..=7)..][..7].sum()
  seven = List<Text>.filled(7, "k")
  expect is_shown_nothing(
    load(amounts.map(amount => "k={amount}").join(" "), "x={total} y={amounts.sum() - total}", [
      :merged(seven, "x"),
      :merged(seven, "y"),
    ])
  )
}

test "a hundred merges can each take one of the copies, and those that are rejected don't count" {
  var report = load("", "")
  for at in 0..150 {
    cents = at * 37 % 150
    report.inputs.extend(rows("k={cents}"))
    if at < 100 {
      report.inputs.extend(rows("b{at}=1"))
      report.outputs.extend(rows("m{at}={cents + 1}"))
    }

    report.claims.push(
      if at < 100 { :merged(["k", "b{at}"], "m{at}") } else { :rejected("k", "x") }
    )
  }

  expect is_shown_nothing(report)
}

test "a claim's records with ids of their own don't count toward the limit, in any accounts" {
  accounts = each(1, 200)
  others =
    List.filled_by(200, at => Record { id: "b{at}", amounts: [1], account: "{at % accounts}" })
  var report = load("k=10@0 k=400@0", "m=210@0", [
    :merged(others.map(record => record.id) + ["k"], "m"),
    :rejected("k", "x"),
  ])

  report.inputs.extend(others)
  expect both_ways(report).has("load: rejected (x), k -> nothing | 0 (-1, -400)")
}

test "claims take the copies in their own accounts, however many there are" {
  var report = load("", "")
  for at in 0..300 {
    account = "{at * 7 % 300}"
    report.inputs.push(Record { id: "k", amounts: [5], account })
    match at % 3 {
      0 => report.claims.push(:rejected("k", "copy"))
      1 => {
        report.claims.push(:renamed("k", "x{at}"))
        report.outputs.push(Record { id: "x{at}", amounts: [5], account })
      }
      else => {
        report.inputs.push(Record { id: "b{at}", amounts: [at], account })
        report.claims.push(:merged(["k", "b{at}"], "m{at}"))
        report.outputs.push(Record { id: "m{at}", amounts: [at + 5], account })
      }
    }
  }

  expect bridge_of([report], claims_only).discrepancies().map(item => item.cause) == [:shared_id]
}

test "a real error elsewhere doesn't spread through a claim that lacks an output" {
  claims: List<Claim> = [
    :merged(["k", "b"], "m"),
    :regrouped(["j", "k"], ["x", "y"]),
    :renamed("j", "n"),
  ]

  report = load("k=10 k=400 b=5 j=1 j=2", "m={each(15, 405)} x=3 n=9", claims)
  expect lines(bridge_of([report], may_claim).items).filter(line => line.contains("changed")).size
    == 1
}
