// Why each account's book has just its own records and items.

part of books

spec fn has_posted(
  before: Map<Text, Book>,
  after: Map<Text, Book>,
  at: Int,
  shares: [Share],
) -> Bool {
  (every account: Text {
    (was, now) = (book_of(before, account), book_of(after, account))
    is_named = any share in shares { share.account == account }
    after.has(account) == (before.has(account) or is_named)
      and (every other: Int {
        has_item(now.postings, other)
          == (has_item(was.postings, other) or (is_named and other == at))
      })
      and every figure: Figure {
        now.opening.figure(figure) == was.opening.figure(figure)
          and now.closing.figure(figure) == was.closing.figure(figure)
          and posted(now.postings, figure)
            == posted(was.postings, figure) + share_of(shares, account, figure)
      }
  })
    and every figure: Figure {
      opening_total(after, figure) == opening_total(before, figure)
        and closing_total(after, figure) == closing_total(before, figure)
    }
}

proof fn one_more_item(
  before: Map<Text, Book>,
  after: Map<Text, Book>,
  opening: [Record],
  items: [Item],
  item: Item,
) {
  require are_books_of(before, opening, items, []),
    has_posted(before, after, items.size, item.listed_shares())
  claim are_books_of(after, opening, items + [item], [])

  prove every account: Text { after.has(account) == book_of(after, account).is_used() } by {
    spec was = book_of(before, account).postings
    spec now = book_of(after, account).postings
    if was.first() is some(posting) {
      prove has_item(was, posting.at) and has_item(now, posting.at)
    }

    prove has_item(now, items.size) == item.belongs_to(account)
  }

  prove every account: Text {
    are_postings_of(book_of(after, account).postings, items + [item], account)
  }
}

spec fn has_closed(before: Map<Text, Book>, after: Map<Text, Book>, record: Record) -> Bool {
  (every account: Text {
    (was, now) = (book_of(before, account), book_of(after, account))
    after.has(account) == (before.has(account) or account == record.account)
      and now.postings == was.postings
      and every figure: Figure {
        now.opening.figure(figure) == was.opening.figure(figure)
          and now.closing.figure(figure)
            == was.closing.figure(figure)
              + if account == record.account { record.figure(figure) } else { 0 }
      }
  })
    and every figure: Figure {
      opening_total(after, figure) == opening_total(before, figure)
        and closing_total(after, figure) == closing_total(before, figure) + record.figure(figure)
    }
}

proof fn one_more_closed(
  before: Map<Text, Book>,
  after: Map<Text, Book>,
  opening: [Record],
  items: [Item],
  closing: [Record],
  record: Record,
) {
  require are_books_of(before, opening, items, closing), has_closed(before, after, record)
  claim are_books_of(after, opening, items, closing + [record])
}
