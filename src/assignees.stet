// The people whom tasks are given to. A task has just their id, and the page looks that up here.
import unicode
import server/backend { User }
import ./access
import ./account
import ./state { database }

// `name` is what the reader knows them by, which is "you" for themselves.
pub data Assignee { name: Text, is_you: Bool, is_disabled: Bool }

// By user id. An assignee who isn't here is a withdrawn invitee.
pub type Assignees = Map<Text, Assignee>

export query list(user: User) -> Assignees {
  db = database.state()
  known = database.members().list().items.filter(it => access.may_know_of(db, user, it))
  Map.of(known, member => {
    is_you = member.id == user.id
    name = if is_you { "you" } else { unmistakable(account.name_of(db, member.id)) }
    (member.id, Assignee { name, is_you, is_disabled: member.disabled })
  })
}

// The page has words of its own for an assignee, and a name mustn't pass for one of them.
fn unmistakable(name: Str) -> Text {
  if unicode.name_key(name) is "nobody" | "you" | "a withdrawn invitee" {
    "“{name}” (a person)"
  } else {
    name
  }
}

expect unmistakable(each("Nobody", " NOBODY", "You", "A withdrawn invitee"))
  .ends_with("” (a person)")

expect unmistakable("Nobody Else") == "Nobody Else"
