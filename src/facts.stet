// What an entry tells of its own item, apart from how that's worded. People and folders go by id,
// so a fact stays the same when one of those is renamed, or a folder above the item is moved.
import ./net_effect { Effect }
import ./own_edits { Action }
import ./state { State }
import ./unseen { Unseen }
import ./value { Value }

pub type Fact =
  | effect(Effect)
  | changed(value: Value, was: Text, now: Text)
  | given(value: Value, now: Text)  // A new item has this value, and the reader didn't set it.

pub fn of(db: State, reader_id: Str, news: Unseen) -> List<Fact> {
  var found = List<Fact>()

  // "Changed" says nothing by itself, unless it's that a move was neither into sight nor out of it.
  if news.effect is not :changed or news.before?.item.folder_id != news.after?.item.folder_id {
    found.push(:effect(news.effect))
  }

  now = news.after?.item else return found
  if news.before?.item is some(was) {
    for value in Value.all.filter(it => it.differs(was, now)) {
      found.push(:changed(value, value.text_in(was), value.text_in(now)))
    }
  }

  if news.effect is :added {
    edits = own_edits.to_item(db, reader_id, news.id, news.since, db.revision)
    for value in Value.all.filter(value => not edits.any(it => sets(it.action, value))) {
      found.push(:given(value, value.text_in(now)))
    }
  }

  found
}

fn sets(action: Action, value: Value) -> Bool {
  action is :set(from, to) | :restore(from, to) and value.differs(from, to)
}
