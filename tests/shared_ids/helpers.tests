// Helpers for the tests in this folder.

import reconcile { Action, Claim, Record, Report }
import ../conversions { bridge_of, lines }

pub const may_claim: List<Action> = [:rename, :split, :merge, :regroup, :reject("x"), :create("x")]

// The items have to be the same whether or not the stage may change cents.
pub fn both_ways(report: Report) -> List<Text> {
  items = bridge_of([report], may_claim + [Action.change("cents")]).items
  expect lines(bridge_of([report], may_claim).items) == lines(items)
  lines(items)
}

pub fn row(id: Str, cents: Int, kg: Int, account: Str) -> Record {
  Record { id, amounts: [cents, kg], account }
}

pub fn renames_to_x(ids: Str) -> List<Claim> { ids.words().map(id => Claim.renamed(id, "x")) }
