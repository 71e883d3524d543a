// How an item reads.

part of items

Item is Shown {
  fn text(self) -> Text {
    (sources, results) = (listed(@sources), listed(@results))
    moved = if @results.is_empty() { sources } else { results }
    what = match @cause {
      :permitted(:move(from, to)) => move_text(moved, from, to)
      :forbidden(:move(from, to)) => "{move_text(moved, from, to)} without permission"
      :permitted(action) => "{@action_text(action)}, {sources} -> {results}"
      :forbidden(action) => "{@action_text(action)} without permission, {sources} -> {results}"
      :lost => "lost {sources}"
      :unexpected => "{results} came from nowhere"
      :duplicated => "an extra copy of {results}"
      :shared_id => "several records have the id {results}"
      :unread(ids) => "claims {listed(ids)}, which it didn't read or has already accounted for"
      :unwritten(ids) => "never wrote {listed(ids)}, which it claims to have made from {sources}"
    }

    "{@stage}{@place.suffix()}: {what}"
  }
}

// What follows a stage's name, in text.
internal fn Place.suffix(self) -> Str {
  if self == :arrival { ", on arrival" } else { "" }
}

// A change says which account it's in, since its claim may balance overall.
fn Item.action_text(self, action: Action) -> Text {
  if action is :change(_) and @shares is [share] {
    "{action} in {share.account}"
  } else {
    "{action}"
  }
}

fn move_text(id: Str, from: Str, to: Str) -> Text {
  "moved {id} from {account_label(from)} to {account_label(to)}"
}

fn listed(ids: [Text]) -> Text {
  if ids.is_empty() { "nothing" } else { ids.join(" + ") }
}
