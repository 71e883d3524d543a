// The bridge sorted by account, so that looking at one account doesn't take a pass over the others.

part proofs/books

import ./accounts { Share, total_in }
import ./items { Item, adjustment, adjustment_to, share_of }
import ./plan { Plan }
import ./statement { is_staged }
import ./totals { Figure, Record, Totals, total }

// The position of one of the bridge's items, and its change to an account.
internal data Posting { at: Size, change: Totals }

internal data Book { opening: Totals, postings: List<Posting>, closing: Totals }

// Returns a book for each account that one of these records or items has. That covers the stages in
// between too, since a record can only get into a new account by an item.
internal fn books_of(
  opening: [Record],
  items: [Item],
  closing: [Record],
  width: Size,
) -> Map<Text, Book> {
  claim are_books_of(result, opening, items, closing)

  var books = Map<Text, Book>()
  for at, record in opening {
    invariant are_books_of(books, opening[..at], [], [])

    book_in(edit books, record.account, width).opening.include(record)
  }

  for at, item in items {
    invariant are_books_of(books, opening, items[..at], [])

    spec before = books
    post(edit books, at, item, width)
    proof one_more_item(before, books, opening, items[..at], item)
    prove items[..at + 1] == items[..at] + [item]
  }

  for at, record in closing {
    invariant are_books_of(books, opening, items, closing[..at])

    spec before = books
    close(edit books, record, width)
    proof one_more_closed(before, books, opening, items, closing[..at], record)
    prove closing[..at + 1] == closing[..at] + [record]
  }

  books
}

fn post(edit books: Map<Text, Book>, at: Size, item: Item, width: Size) {
  claim has_posted(old books, books, at, item.listed_shares())

  shares = item.by_account()
  for done, share in shares {
    invariant has_posted(old books, books, at, shares[..done])

    book_in(edit books, share.account, width).postings.push(Posting { at, change: share.change })
  }
}

fn close(edit books: Map<Text, Book>, record: Record, width: Size) {
  claim has_closed(old books, books, record)

  book_in(edit books, record.account, width).closing.include(record)
}

fn book_in(edit books: Map<Text, Book>, account: Str, width: Size) -> edit Book {
  books.get_or_insert_by(account, () => Book {
    opening: Totals.zero(width),
    postings: [],
    closing: Totals.zero(width),
  })
}

// One account's part of a bridge. It borrows the bridge's items, since one of those can name every
// record and belong to every account.
pub type AccountBridge {
  pub readonly name: Text,
  pub readonly opening: Totals,
  pub readonly closing: Totals,
  postings: [Posting],
  plan: read Plan,
  all_items: [Item],
}
  claim are_postings_of(@postings, @all_items, @name)
  claim every posting in @postings { posting.at < @all_items.size }
  claim is_staged(@all_items, @plan.stages)
  claim every figure: Figure {
    @opening.figure(figure) + posted(@postings, figure) == @closing.figure(figure)
  }

internal fn AccountBridge.of(
  name: Str,
  book: Book,
  plan: Plan,
  all_items: [Item],
) -> AccountBridge {
  from book, plan, all_items
  proved require are_postings_of(book.postings, all_items, name) and book.is_balanced()
  proved require is_staged(all_items, plan.stages)

  prove every posting in book.postings { has_item(book.postings, posting.at) }
  AccountBridge {
    name,
    opening: book.opening,
    closing: book.closing,
    postings: book.postings,
    plan,
    all_items,
  }
}

// The account's items, in the bridge's order. Each shows its change to this account alone.
pub fn AccountBridge.items(self) -> List<Item> {
  claim every figure: Figure {
    @opening.figure(figure) + adjustment(result, figure) == @closing.figure(figure)
  }

  @postings.map(posting => @item_of(posting))
}

pub fn AccountBridge.discrepancies(self) -> List<Item> {
  @postings.filter(posting => @is_discrepancy(posting)).map(posting => @item_of(posting))
}

pub fn AccountBridge.is_clean(self) -> Bool {
  claim result
    == every item in @whole() { item.cause is :permitted(_) or not item.belongs_to(@name) }

  not @postings.any(posting => @is_discrepancy(posting))
}

// Like the whole bridge's, except that permitted moves get a line for each pair of accounts.
pub fn AccountBridge.statement(self) -> Text {
  statement.format(@plan, @all_items, @opening, @postings, @closing, :by_pair, :full)
}

// Like the whole bridge's, except that moves get a line for each pair of accounts.
pub fn AccountBridge.short_statement(self) -> Text {
  statement.format(@plan, @all_items, @opening, @postings, @closing, :by_pair, :short)
}

fn AccountBridge.is_discrepancy(self, posting: Posting) -> Bool {
  @all_items[posting.at].is_discrepancy()
}

fn AccountBridge.item_of(self, posting: Posting) -> Item {
  Item { ..@all_items[posting.at], change: posting.change, shares: [] }.in_account(@name)
}

// The claims above are written in terms of these definitions.

// An account that has no book has nothing in it.
internal spec fn book_of(books: Map<Text, Book>, account: Text) -> Book {
  nothing = Totals { records: 0, amounts: [] }
  books.get(account) else Book { opening: nothing, postings: [], closing: nothing }
}

internal spec fn posted(postings: [Posting], figure: Figure) -> Int {
  postings.sum(posting => posting.change.figure(figure))
}

internal spec fn has_item(postings: [Posting], at: Int) -> Bool {
  any posting in postings { posting.at == at }
}

// The postings are for just the items that belong to the account, and come to their changes to it.
internal spec fn are_postings_of(postings: [Posting], items: [Item], account: Text) -> Bool {
  (every at: Int {
    has_item(postings, at) == (0 <= at < items.size and items[at].belongs_to(account))
  })
    and every figure: Figure {
      posted(postings, figure) == adjustment_to(items, account, figure)
    }
}

internal spec fn opening_total(books: Map<Text, Book>, figure: Figure) -> Int {
  books.values().sum(book => book.opening.figure(figure))
}

internal spec fn closing_total(books: Map<Text, Book>, figure: Figure) -> Int {
  books.values().sum(book => book.closing.figure(figure))
}

internal spec fn Book.is_balanced(self) -> Bool {
  every figure: Figure {
    @opening.figure(figure) + posted(@postings, figure) == @closing.figure(figure)
  }
}

// All the items of the bridge that this account is part of.
internal spec fn AccountBridge.whole(self) -> [Item] { @all_items }

// Each record has a count of one, so an account is in a list if its count there isn't zero.
internal spec fn Book.is_used(self) -> Bool {
  @opening.figure(:count) > 0 or @closing.figure(:count) > 0 or not @postings.is_empty()
}

internal spec fn are_books_of(
  books: Map<Text, Book>,
  opening: [Record],
  items: [Item],
  closing: [Record],
) -> Bool {
  (every account: Text {
    book = book_of(books, account)
    books.has(account) == book.is_used()
      and are_postings_of(book.postings, items, account)
      and every figure: Figure {
        book.opening.figure(figure) == total_in(opening, account, figure)
          and book.closing.figure(figure) == total_in(closing, account, figure)
      }
  })
    and every figure: Figure {
      opening_total(books, figure) == total(opening, figure)
        and closing_total(books, figure) == total(closing, figure)
    }
}
