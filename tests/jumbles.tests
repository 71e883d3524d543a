// Reports that make no particular sense, for tests to draw.

import reconcile { Action, Claim, Record, Report }

pub const all_but_change: List<Action> = [
  :rename,
  :split,
  :merge,
  :regroup,
  :reject("ok"),
  :create("ok"),
]

// With so few ids, they're often repeated, and claims often overlap.
pub type Id = a | b | c | d
pub type Said = renamed(Id, Id) | regrouped(List<Id>, List<Id>) | rejected(Id) | created(Id)
pub type Account = north | south | west

pub data Row { id: Id, cents: Int, account: Account? }
pub data Jumble { inputs: List<Row>, outputs: List<Row>, claims: List<Said> }

fn Row.record(self) -> Record {
  Record { id: @id.name, amounts: [@cents], account: @account?.name else "" }
}

// Puts every record in one account.
pub fn Jumble.all_in(self, account: Account?) -> Jumble {
  Jumble {
    ..self,
    inputs: @inputs.map(row => Row { ..row, account }),
    outputs: @outputs.map(row => Row { ..row, account }),
  }
}

pub fn Jumble.report(self, stage: Str) -> Report {
  Report {
    stage,
    inputs: @inputs.map(row => row.record()),
    outputs: @outputs.map(row => row.record()),
    claims: @claims.map(said => match said {
      :renamed(from, to) => Claim.renamed(from.name, to.name)
      :regrouped(from, into) => Claim.regrouped(from.map(id => "{id}"), into.map(id => "{id}"))
      :rejected(id) => Claim.rejected(id.name, "ok")
      :created(id) => Claim.created(id.name, "ok")
    }),
  }
}
