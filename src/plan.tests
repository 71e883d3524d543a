test "a plan needs a stage, but no measure" {
  expect Plan { stages: [] }.check() fails :no_stages
  Plan { stages: [Stage { name: "load" }] }.check()
}

test "a plan can't use a name twice" {
  load = Stage { name: "load" }
  stages: List<Stage> = [load, Stage { name: "clean" }, load]
  expect Plan { stages }.check() fails :repeated_stage("load")
  expect Plan { measures: ["kg", "kg"], stages: [load] }.check() fails :repeated_measure("kg")
}

test "a stage can only be permitted to change one of the plan's measures" {
  stages: List<Stage> = [Stage { name: "price", may: [:change("cents")] }]
  Plan { measures: ["cents"], stages }.check()
  expect Plan { measures: ["kg"], stages }.check() fails :unknown_measure("price", "cents")
}
