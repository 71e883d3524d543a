// What a conversion is meant to do: its stages, and what each is permitted.

import json { Json }

import ./accounts { account_label }

// Something that a stage can do to records, other than pass them on as they are.
pub type Action =
  | rename
  | split
  | merge
  | regroup  // Turn several records into several others.
  | reject(reason: Text)
  | create(reason: Text)
  | change(measure: Text)       // Every measure that a stage may not change has to be conserved.
  | move(from: Text, to: Text)  // Put a record in another account, in this direction only.

pub Action is Json

Action is Shown {
  fn text(self) -> Text {
    match self {
      :rename => "renamed"
      :split => "split"
      :merge => "merged"
      :regroup => "regrouped"
      :reject(reason) => "rejected ({reason})"
      :create(reason) => "created ({reason})"
      :change(measure) => "changed {measure}"
      :move(from, to) => "moved from {account_label(from)} to {account_label(to)}"
    }
  }
}

// Only a rejection or a creation explains amounts.
pub spec fn Action.conserves(self) -> Bool { self is not :reject(_) | :create(_) }

// Different actions have different keys.
internal fn Action.sort_key(self) -> (Int, Str, Str) {
  match self {
    :change(measure) => (0, measure[..], "")
    :create(reason) => (1, reason[..], "")
    :merge => (2, "", "")
    :regroup => (3, "", "")
    :reject(reason) => (4, reason[..], "")
    :rename => (5, "", "")
    :split => (6, "", "")
    :move(from, to) => (7, from[..], to[..])
  }
}

pub data Stage { name: Text, may: List<Action> = [] }

// `measures` names the amounts that each record has. Each stage reads what the one before it wrote.
pub data Plan { measures: List<Text> = [], stages: List<Stage> }

Plan is Json

pub type PlanError =
  | no_stages
  | repeated_stage(name: Text)
  | repeated_measure(name: Text)
  | unknown_measure(stage: Text, measure: Text)

PlanError is Shown {
  fn text(self) -> Text {
    match self {
      :no_stages => "the plan has no stages"
      :repeated_stage(name) => "the plan has two stages called {name}"
      :repeated_measure(name) => "the plan has two measures called {name}"
      :unknown_measure(stage, measure) => "{stage} may change {measure}, which isn't a measure"
    }
  }
}

internal fn Plan.check(self) fails PlanError {
  claim succeeds == @is_sound()

  if @stages.is_empty() { fail :no_stages }
  if first_repeat(@stages.map(stage => stage.name)) is some(name) { fail :repeated_stage(name) }
  if first_repeat(@measures) is some(name) { fail :repeated_measure(name) }

  for stage in @stages {
    for action in stage.may {
      if action is :change(measure) and not @measures.has(measure) {
        fail :unknown_measure(stage.name, measure)
      }
    }
  }
}

fn first_repeat(names: [Text]) -> Text? {
  claim (result is none) == names.all_distinct(name => name)

  var seen = Set<Text>()
  for at, name in names {
    invariant every other: Text { seen.has(other) == names[..at].has(other) }

    if not seen.add(name) { return name }
  }

  none
}

// The claims above are written in terms of this definition.

pub spec fn Plan.is_sound(self) -> Bool {
  @stages.size > 0
    and @stages.all_distinct(stage => stage.name)
    and @measures.all_distinct(name => name)
    and every stage in @stages {
      every action in stage.may {
        if action is :change(measure) { @measures.has(measure) }
      }
    }
}
