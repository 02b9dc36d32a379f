// Decides whether an item gets an entry in someone's catch-up. It's given the item as they last saw
// it and as it is now, and nothing in between. Either is none if the item didn't exist then.
import ../share/choices { Choices, is_watched }
import ../share/snapshot { Snapshot }

pub type Effect = changed | added | entered | left | deleted

// `always_for` is the user whose tasks are reported wherever they are, if there is one.
pub fn between(before: Snapshot?, after: Snapshot?, chosen: Choices, always_for: Text?) -> Effect? {
  spec was_in = before is some(found) and is_watched(chosen, found)
  spec is_in = after is some(found) and is_watched(chosen, found)
  spec is_own = is_given_to(before, always_for) or is_given_to(after, always_for)
  claim (result == some(:added)) == (before is none and (is_in or is_own))
  claim (result == some(:deleted)) == ((was_in or is_own) and after is none)
  claim (result == some(:entered)) == (before is not none and not was_in and is_in)
  claim (result == some(:left)) == (was_in and after is not none and not is_in)
  claim (result == some(:changed))
    == (before is some(was)
      and after is some(now)
      and was.item != now.item
      and was_in == is_in
      and (is_in or is_own))

  // Nobody misses a difference in something that they watch, or that's theirs, at either end.
  claim if (was_in or is_in or is_own) and before?.item != after?.item { result is not none }

  // Nobody is bothered with something that's as they left it, or that's no concern of theirs.
  claim if before == after or not (was_in or is_in or is_own) { result is none }

  effect_of(
    standing(before, chosen),
    standing(after, chosen),
    before?.item != after?.item,
    is_given_to(before, always_for) or is_given_to(after, always_for),
  )
}

pub fn is_given_to(version: Snapshot?, user_id: Text?) -> Bool {
  claim result
    == (version is some(found) and user_id is some(id) and found.item.assignee == some(id))

  user_id is not none and version?.item.assignee == user_id
}

type Standing = absent | ignored | watched

fn standing(version: Snapshot?, chosen: Choices) -> Standing {
  found = version else return :absent
  if is_watched(chosen, found) { :watched } else { :ignored }
}

table effect_of(was: Standing, now: Standing, differs: Bool, is_own: Bool) -> Effect? {
  :absent  | :watched | _    | _    => :added
  :ignored | :watched | _    | _    => :entered
  :watched | :watched | true | _    => :changed
  :watched | :ignored | _    | _    => :left
  :watched | :absent  | _    | _    => :deleted
  :absent  | :ignored | _    | true => :added
  :ignored | :ignored | true | true => :changed
  :ignored | :absent  | _    | true => :deleted
  _        | _        | _    | _    => none
}
