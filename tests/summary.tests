import json
import reconcile { Bridge, Ledger, Plan, Record, Report, Stage, Summary }
import ./conversions { bridge_of, load, pair, passed }

fn shown(bridge: Bridge) -> List<Text> {
  bridge.summary().rows.map(row => {
    totals = [row.opening, row.permitted, row.discrepancies, row.closing]
    "{row.account} {totals.map(pair).join(" ")} {row.discrepancy_count}"
  })
}

test "permitted moves can come as JSON, and the summary has a row for each account" {
  plan = `{"measures":["cents"],`
    + `"stages":[{"name":"load","may":[{"move":["A","B"]},{"move":["B","C"]}]}]}`
  var ledger = Ledger(json.decode_strict<Plan>(plan))
  _ = ledger.submit(load("a=100@A b=20@A c=3@B", "a=100@B b=20@C c=3@A"))
  expect shown(ledger.bridge()) == [
    "A (2, 120) (-1, -100) (0, -17) (1, 3) 2",
    "B (1, 3) (1, 100) (-1, -3) (1, 100) 1",
    "C (0, 0) (0, 0) (1, 20) (1, 20) 1",
  ]
  expect ledger.bridge().summary().to_table() == """
             opening         permitted         discrepancies         closing             number of
    account  records  cents    records  cents        records  cents  records  cents  discrepancies
    A              2    120         -1   -100              0    -17        1      3              2
    B              1      3         +1   +100             -1     -3        1    100              1
    C              0      0          0      0             +1    +20        1     20              1

    """
}

test "discrepancies that cancel are still counted" {
  swapped = "a=100@B b=100@A"
  expect shown(bridge_of([load("a=100@A b=100@B", swapped), passed("check", swapped)]))
    == ["A (1, 100) (0, 0) (0, 0) (1, 100) 2", "B (1, 100) (0, 0) (0, 0) (1, 100) 2"]
}

test "the rows are in order of name, and a name can't forge one" {
  records = ["b", "", "a\nB", "Z"].map(account => Record { id: "in {account}", account })
  var ledger = Ledger(Plan { stages: [Stage { name: "load" }] })
  _ = ledger.submit(Report.extract("load", records))
  expect ledger.bridge().summary().to_table() == """
                  opening  permitted  discrepancies  closing      number of
    account       records    records        records  records  discrepancies
    (no account)        1          0              0        1              0
    Z                   1          0              0        1              0
    a\u{fffd}B                 1          0              0        1              0
    b                   1          0              0        1              0

    """
  expect bridge_of([passed("load", "")]).summary().rows.is_empty()
}

test "the summary can leave as JSON" {
  expect json.encode(bridge_of([load("a=5@A b=2@A", "a=5@A")]).summary())
    == `{"measures":["cents"],"rows":[{"account":"A","opening":{"records":2,"amounts":["7"]},`
      + `"permitted":{"records":0,"amounts":["0"]},"discrepancies":{"records":-1,"amounts":["-2"]},`
      + `"closing":{"records":1,"amounts":["5"]},"discrepancy_count":1}]}`
}

test "a summary reads back as it was written" (summary: Summary) {
  expect json.decode<Summary>(json.encode(summary)) == summary
}
