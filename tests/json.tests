import json
import reconcile { Item, Ledger, Plan, Record, Report }
import ../src/samples { rows }

test "a plan and a report can come as JSON, and the items can leave as JSON" {
  plan = `{"measures":["cents"],"stages":[{"name":"clean","may":["merge",{"reject":"test"}]}]}`
  report = `{"stage":"clean","inputs":[{"id":"a","amounts":[1]},{"id":"b","amounts":[2]}],`
    + `"outputs":[],"claims":[{"rejected":["a","test"]}]}`

  var ledger = Ledger(json.decode_strict<Plan>(plan))
  _ = ledger.submit(json.decode_strict<Report>(report))
  bridge = ledger.bridge()
  expect json.encode(bridge.opening) == `{"records":2,"amounts":["3"]}`
  expect json.encode(bridge.discrepancies())
    == `[{"stage":"clean","place":"within","cause":"lost","sources":["b"],"results":[],`
      + `"change":{"records":-1,"amounts":["-2"]}}]`
}

test "a record only has an account in JSON if it names one" {
  text = `[{"id":"a","amounts":[1]},{"id":"b","amounts":[2],"account":"B"}]`
  expect json.decode_strict<List<Record>>(text) == rows("a=1 b=2@B")
  expect json.encode(rows("a=1 b=2@B")) == text
}

test "an item that has no shares in JSON belongs to the empty account" {
  item = json.decode_strict<Item>(
    `{"stage":"s","place":"within","cause":"lost","sources":["b"],"results":[],`
      + `"change":{"records":-1,"amounts":["-2"]}}`
  )

  expect item.by_account().map(share => (share.account, share.change)) == [("", item.change)]
}

test "a report reads back as it was written" (report: Report) {
  expect json.decode<Report>(json.encode(report)) == report
}

test "a plan and an item read back as they were written" (plan: Plan, item: Item) {
  expect json.decode<Plan>(json.encode(plan)) == plan
  expect json.decode<Item>(json.encode(item)) == item
}
