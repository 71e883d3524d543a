// How alike two records with one id are. Every guess at which is which goes by this one ranking.

import ./totals { Record }

// The measures in which two records have to agree.
internal type Compared = every_measure | conserved_measures | no_measure

// What two records have in common, closest first. Amounts decide, and accounts only choose among
// records that are equally close in those.
internal table Likeness | compared: Compared  | same_account: Bool {
  identical             | :every_measure      | true
  moved                 | :every_measure      | false
  repriced              | :conserved_measures | true
  repriced_and_moved    | :conserved_measures | false
  only_account          | :no_measure         | true
}

// Unless the records are told apart `by_account`, there's no need to look at their accounts.
internal fn Likeness.ranking(by_account: Bool) -> List<Likeness> {
  Likeness.all.filter(likeness => by_account or not likeness.same_account)
}

// The amounts and the account, as far as they matter. Records with equal traits are alike.
internal type Traits = (List<i128>, Str)

// `changeable` has the positions of the measures that the stage may change.
internal fn Likeness.traits_of(self, record: Record, changeable: [Size]) -> Traits {
  from record

  amounts = if @compared == :no_measure {
    List<i128>()
  } else {
    @comparable(record.amounts.map(amount => i128(amount)), changeable)
  }

  (amounts, if @same_account { record.account[..] } else { "" })
}

// The same, for a record that's only described. Returns none if too little is known of it.
internal fn Likeness.traits_for(
  self,
  amounts: read List<i128>?,
  account: Str?,
  changeable: [Size],
) -> Traits? {
  from account

  known = if @compared == :no_measure { List<i128>() } else { @comparable(try amounts, changeable) }
  (known, if @same_account { try account } else { "" })
}

fn Likeness.comparable(self, take amounts: List<i128>, changeable: [Size]) -> List<i128> {
  if @compared == :conserved_measures { without(amounts, changeable) } else { amounts }
}

internal fn without(take amounts: List<i128>, measures: [Size]) -> List<i128> {
  var rest = amounts
  for at in measures { rest[at] = 0 }
  rest
}
