// A member's list of what's different, and marking that as seen.
import calls
import unicode
import server/backend { Tx, User }
import server/private_rows { Private }
import ../share/choices { is_watched }
import ../share/item { Item, root_id }
import ../share/snapshot { Crumb, Difference, NoteSpan, path_text }
import ./access
import ./account
import ./credit
import ./facts { Fact }
import ./folder_names
import ./history
import ./marking
import ./move_note
import ./net_effect
import ./reader { Reader }
import ./state { Change, State }
import ./unseen { Unseen }

pub type Effect = net_effect.Effect

// `subject` is the item as it is, or as it was if it has been deleted. `listed_in` is the folder
// that it's in, or the one that it left if it's listed under that. There's a `note` on the old side
// of its move if the two sides would otherwise read the same. An open page compares `facts`, to
// tell news from a change of wording.
pub data Entry {
  key id: Text,
  effect: Effect,
  is_yours: Bool,
  subject: Item,
  listed_in: List<Crumb>,
  differences: List<Difference>,
  note: NoteSpan?,
  authors: List<Text>,
  at: Moment,
  facts: List<Fact>,
}

// `total` also counts any entries that didn't fit. They follow once these have been seen.
// `last_edit` is the revision of the reader's own last edit.
pub data Report {
  revision: Int,
  entries: List<Entry>,
  total: Int,
  caught_up_at: Moment?,
  last_edit: Int,
}

const max_entries = 200

export query report(user: User, db: State) -> Report {
  spec own = access.reader(db, user)
  spec waiting = unseen.up_to(db, own, db.revision)
  claim succeeds and result.revision == db.revision and result.total == waiting.size
  claim succeeds and every entry in result.entries {
    any news in waiting { tells(db, own, entry, news) }
  }

  // Nothing is left out, unless the list is full.
  claim succeeds and result.entries.size == min(waiting.size, 200)
  claim if succeeds and waiting.size <= 200 {
    every news in waiting {
      any entry in result.entries { tells(db, own, entry, news) }
    }
  }

  // The reader's own entries come first, and no other takes a place that one of them needs.
  claim succeeds and every j in 0..result.entries.size {
    every i in 0..j { result.entries[i].is_yours or not result.entries[j].is_yours }
  }

  claim if succeeds and result.entries.any(it => not it.is_yours) {
    every news in waiting {
      not news.is_for(user.id) or any entry in result.entries { tells(db, own, entry, news) }
    }
  }

  reader = access.reader(db, user)
  found = in_reading_order(db, unseen.up_to(db, reader, db.revision), user)
  Report {
    revision: db.revision,
    entries: found[..min(found.size, max_entries)].map(news => describe(db, reader, news)),
    total: found.size,
    caught_up_at: reader.bookmark.caught_up_at,
    last_edit: reader.last_edit,
  }
}

// Returns the entries that the items on a screen have now, even those that a report has no room
// for.
export query entries_for(user: User, db: State, shown: List<Text>) -> List<Entry> {
  spec own = access.reader(db, user)
  claim succeeds == (shown.size <= 200)
  claim if succeeds {
    every entry in result {
      unseen.of_item(db, own, entry.id, db.revision) is some(news) and tells(db, own, entry, news)
    }
  }

  if shown.size > max_entries {
    fail calls.invalid("A screen doesn't have that many entries.")
  }

  reader = access.reader(db, user)
  shown
    .filter_map(id => unseen.of_item(db, reader, id, db.revision))
    .map(news => describe(db, reader, news))
}

// Why a member hears of an item. `until_marked` is for a task that has left, or is no longer
// theirs.
pub type Reporting = watched | yours | until_marked | unreported

export query reporting(user: User, db: State, id: Text) -> Reporting {
  // A task is said to be unreported just if it's ignored, the switch doesn't cover it, and it has
  // no entry.
  claim if id != root_id
      and history.last_known(db, id) is some(task)
      and not task.item.is_folder() {
    own = access.reader(db, user)
    succeeds
      and (result is :unreported)
        == (not is_watched(own.choices, task)
          and not (access.own_switch(db, user) and task.item.assignee == some(user.id))
          and unseen.of_item(db, own, id, db.revision) is none)
  }

  latest = if id == root_id {
    snapshot.root
  } else {
    history.last_known(db, id) else fail calls.not_found("There's no such task or folder.")
  }

  reader = access.reader(db, user)
  if is_watched(reader.choices, latest) { return :watched }
  if reader.follows(latest) { return :yours }
  if latest.item.is_folder() or unseen.of_item(db, reader, id, db.revision) is none {
    return :unreported
  }

  :until_marked
}

// `revision` is that of the report on the member's screen, and `shown` has the entries' ids. Going
// by the latest revision instead would cover edits that they've never been shown.
export mutation mark_seen(
  user: User,
  edit db: State,
  edit tx: Tx,
  revision: Int,
  shown: List<Text>,
) {
  claim succeeds
    == (revision <= old db.revision
      and every id in shown { (old db.changes).count_in(:under(id)) > 0 })

  // What's saved is the caller's own bookmark, marked with just what they sent.
  claim before marking.mark(_, whose, ids, at, when) {
    identical(whose, access.reader(old db, user))
      and ids == shown
      and at == revision
      and when == old tx.now
  }

  claim if succeeds {
    any marking.mark(_, whose) returned _ {
      db.bookmarks.row(tx.user_id) == some(Private(tx.user_id, whose.bookmark))
    }
  }

  if revision > db.revision or shown.any(id => db.changes.count_under(id) == 0) {
    fail calls.invalid("That list doesn't match the project. Reload the page, and try again.")
  }

  var reader = access.reader(db, user)
  marking.mark(db, edit reader, shown, revision, tx.now)
  prove reader.bookmark.keeps(access.own_bookmark(db, user))
  access.save_own_bookmark(edit db, user, tx, reader.bookmark)
}

// Whether an entry shows an item with its effect, and with just the values that differ.
spec fn tells(db: State, reader: Reader, entry: Entry, news: Unseen) -> Bool {
  opaque
  entry.id == news.id
    and entry.effect == news.effect
    and entry.is_yours == news.is_for(reader.id)
    and some(entry.subject) == (news.after else news.before)?.item
    and if news.before is some(seen) and news.after is some(after) {
      before = folder_names.with_known_names(db, reader, seen, news.since)
      own = snapshot.differences(before, after)
      plain = if news.effect is :entered | :left and before.item.folder_id == after.item.folder_id {
        own + [snapshot.move_between(before, after)]
      } else {
        own
      }

      entry.differences.size == plain.size and every i in 0..plain.size {
        if plain[i] is :folder(was, now) {
          entry.differences[i] is :folder(from, to)
            and from == (move_note.old_side(db, before.path, after.path)?.text else was)
            and to == now
        } else {
          entry.differences[i] == plain[i]
        }
      }
    } else {
      entry.differences.is_empty()
    }
}

fn describe(db: State, reader: Reader, news: Unseen) -> Entry {
  claim tells(db, reader, result, news) and result.is_yours == news.is_for(reader.id)

  causes = credit.causes(db, reader.id, news)
  (differences, note) = differences_in(db, reader, news)
  Entry {
    id: news.id,
    effect: news.effect,
    is_yours: news.is_for(reader.id),
    subject: news.latest().item,
    listed_in: listed_in(db, news, reader.id),
    differences,
    note,
    authors: author_names(db, reader.id, causes),
    at: causes.last()?.at else panic("nothing differs without an edit"),
    facts: facts.of(db, reader.id, news),
  }
}

fn listed_in(db: State, news: Unseen, user_id: Str) -> List<Crumb> {
  is_by_old_place = news.after is none or (news.effect is :left and not news.is_for(user_id))
  if is_by_old_place and news.before is some(before) {
    folder_names.as_today(db, before.path)
  } else {
    news.latest().path
  }
}

fn author_names(db: State, user_id: Str, causes: [Change]) -> List<Text> {
  var names = List<Text>()
  for id in Set.of(causes.map(change => change.author_id)) {
    names.push(if id == user_id { "you" } else { account.name_of(db, id) })
  }

  names
}

// Also returns where the note is, if there's a move with one among them.
fn differences_in(db: State, reader: Reader, news: Unseen) -> (List<Difference>, NoteSpan?) {
  (some(seen), some(after)) = (news.before, news.after) else return ([], none)
  before = folder_names.with_known_names(db, reader, seen, news.since)
  others = snapshot.differences_but_move(before, after)
  has_move = before.item.folder_id != after.item.folder_id or news.was_carried()
  if not has_move { return (others, none) }

  noted = move_note.old_side(db, before.path, after.path)
  move: Difference = :folder(noted?.text else path_text(before.path), path_text(after.path))
  (others + [move], noted?.note)
}

fn in_reading_order(db: State, waiting: [Unseen], user: User) -> List<Unseen> {
  claim is_permutation(result, waiting)
  claim every j in 0..result.size {
    every i in 0..j { result[i].is_for(user.id) or not result[j].is_for(user.id) }
  }

  waiting.sorted_by(it => reading_order(db, it, user))
}

// The reader's own come first. After that, this keeps each folder's entries together, with its
// subfolders' after them.
fn reading_order(db: State, news: Unseen, user: User) -> (Bool, List<Text>, Bool, Text) {
  claim result.0 != news.is_for(user.id)

  subject = news.latest().item
  folders = listed_in(db, news, user.id).map(crumb => unicode.lower(crumb.name))
  (not news.is_for(user.id), folders, not subject.is_folder(), unicode.lower(subject.name))
}
