// The bridge sorted by account, so that looking at one account doesn't take a pass over the others.

import ./items { Item }
import ./plan { Plan }
import ./statement
import ./totals { Record, Totals }

// The position of one of the bridge's items, and its change to an account.
internal data Posting { at: Size, change: Totals }

internal data Book { opening: Totals, postings: List<Posting>, closing: Totals }

// Returns a book for each account that one of these records or items has. That covers the stages in
// between too, since a record can only get into a new account by an item.
internal fn books_of(
  opening: [Record],
  items: [Item],
  closing: [Record],
  width: Size,
) -> Map<Text, Book> {
  var books = Map<Text, Book>()
  for record in opening {
    book_in(edit books, record.account, width).opening.include(record)
  }

  for at, item in items {
    for share in item.by_account() {
      book_in(edit books, share.account, width).postings.push(Posting { at, change: share.change })
    }
  }

  for record in closing {
    book_in(edit books, record.account, width).closing.include(record)
  }

  books
}

fn book_in(edit books: Map<Text, Book>, account: Str, width: Size) -> edit Book {
  books.get_or_insert_by(account, () => Book {
    opening: Totals.zero(width),
    postings: [],
    closing: Totals.zero(width),
  })
}

// One account's part of a bridge. It borrows the bridge's items, since one of those can name every
// record and belong to every account.
pub type AccountBridge {
  pub readonly name: Text,
  pub readonly opening: Totals,
  pub readonly closing: Totals,
  postings: [Posting],
  plan: read Plan,
  all_items: [Item],
}

internal fn AccountBridge.of(
  name: Str,
  book: Book,
  plan: Plan,
  all_items: [Item],
) -> AccountBridge {
  from book, plan, all_items

  AccountBridge {
    name,
    opening: book.opening,
    closing: book.closing,
    postings: book.postings,
    plan,
    all_items,
  }
}

// The account's items, in the bridge's order. Each shows its change to this account alone.
pub fn AccountBridge.items(self) -> List<Item> { @postings.map(posting => @item_of(posting)) }

pub fn AccountBridge.discrepancies(self) -> List<Item> {
  @postings.filter(posting => @is_discrepancy(posting)).map(posting => @item_of(posting))
}

pub fn AccountBridge.is_clean(self) -> Bool {
  not @postings.any(posting => @is_discrepancy(posting))
}

// Like the whole bridge's, except that permitted moves get a line for each pair of accounts.
pub fn AccountBridge.statement(self) -> Text {
  statement.format(@plan, @all_items, @opening, @postings, @closing, :by_pair)
}

fn AccountBridge.is_discrepancy(self, posting: Posting) -> Bool {
  @all_items[posting.at].is_discrepancy()
}

fn AccountBridge.item_of(self, posting: Posting) -> Item {
  Item { ..@all_items[posting.at], change: posting.change, shares: [] }.in_account(@name)
}
