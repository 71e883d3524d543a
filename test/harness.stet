// What the scripts in this folder share. They time large conversions in an optimized build, which
// the tests in tests/ can't do, and `stet test --scripts` runs each one that has a main.

import reconcile { Record }

pub data WrongAnswer { case: Text }
data TooSlow { case: Text, took: Duration, limit: Duration }

// The number of rows, which a script takes as an optional argument.
pub fn row_count(usual: Size) -> Size {
  [arg] = Env.args() else return usual
  Size.of(arg.to_int() else -1) else panic("not a count")
}

pub fn ids(records: [Record]) -> List<Text> { records.map(record => record.id) }

// Fails unless the case returns true, and prints how long it took.
pub fn check<E>(case: Str, run: fn() -> Bool fails E) {
  start = Clock.monotonic()
  if not run() { fail WrongAnswer { case } }
  Console.print("{case}: {Clock.monotonic() - start}")
}

pub fn check_time(case: Str, took: Duration, limit: Duration) {
  if took > limit { fail TooSlow { case, took, limit } }
}
