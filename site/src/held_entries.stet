// Compares the entries that an open catch-up holds still with those that the server has now.
import ../../src/catch_up { Entry }

pub fn find(entries: [Entry], id: Str) -> read Entry? { entries.first_where(it => it.id == id) }

pub fn tells_more(entry: Entry, shown: Entry) -> Bool {
  entry.facts.any(it => not shown.facts.has(it))
}

// An item is as new as it was if the reader sets one of its values.
pub fn still_applies(shown: Entry, entry: Entry) -> Bool {
  shown.facts.all(it => it is :given(_, _) or entry.facts.has(it))
}

// Gives each entry the server's present wording, unless something in it is new or has gone. That
// goes even for what the reader's own edit did, since marking covers only the revision that's held.
pub fn reworded(held: [Entry], latest: [Entry]) -> List<Entry> {
  held.map(shown => {
    entry = find(latest, shown.id) else return shown
    if still_applies(shown, entry) and not tells_more(entry, shown) { entry } else { shown }
  })
}
