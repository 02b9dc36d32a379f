// What the server saves, and the rules that it follows. Rows are held in memory, and each change is
// synced to a log on disk before the reply is sent.
import unicode
import server/members
import server/saved_state
import server/store
import ../share/item { Item, root_id }
import ./roles { Role }

// A form shows the message that follows each `where`.
pub type UserName = Text
  where not it.is_blank() and it.char_count() <= 100, "Enter a name of up to 100 characters."

pub data ItemIndexes { folder: store.Index<Text>, folder_name: store.Index<(Text, Text)> }

pub ItemIndexes is store.Indexes<Text, Item> {
  fn add_keys(edit self, _id: Text, saved: Item) {
    @folder.add(saved.folder_id)
    if saved.is_folder() { @folder_name.add_unique(folder_name_key(saved)) }
  }
}

// No two folders have the same key, or a move between them would read as no change.
pub fn folder_name_key(folder: Item) -> (Text, Text) {
  (folder.folder_id, unicode.name_key(folder.name))
}

pub type State {
  // By user id. Show these to others, and not email addresses.
  pub names: store.Table<Text, UserName> = store.Table(),
  pub items: store.Table<Text, Item, store.InMemory, ItemIndexes> = store.Table(),  // by id
}

pub State is store.Tables

pub const database = saved_state.Database<State>.new()

// Users sign in with an email address that they've shown is theirs. Their session is in a cookie.
pub const store_options: saved_state.Options = saved_state.Options {
  members: members.Options {
    token_transport: :cookie,
    names: :confirmed_emails,
    // So that an admin who leaves can be removed by another. Any admin can then demote or disable
    // the rest, so say that in your README.
    top_role: Role.admin.rank(),
  },
}

pub State is saved_state.Stored {
  keeps_members = true
  keeps_jobs = true
  staff_role = Role.admin.rank()  // The lowest rank for an export that takes `Staff`.

  // This runs after every change, whichever mutation, job or sign-up made it. If a rule is broken,
  // nothing is saved.
  fn rules(before: State, after: State, edit tx: saved_state.Tx) {
    State { names, items } = after

    only_own_name = names.all_changes(before.names, (member_id, _, _) => member_id == tx.user_id)
    tx.guard_rule(
      "only an admin can set someone else's name",
      only_own_name or tx.role >= Role.admin.rank(),
    )

    is_editor = tx.role >= Role.editor.rank()
    by_editors = items.all_changes(before.items, (_, _, _) => is_editor)
    kept_by_editors = tx.keeps_rule("only editors change tasks and folders", by_editors)
    proved require kept_by_editors
  }

  fn invariants(before: State, after: State, edit checks: saved_state.Checks) {
    State { items, .. } = after

    is_filed = items.all_new_values(before.items, it => it.folder_id, id => after.has_folder(id))
    checks.guard_rule("everything goes in a folder that exists", is_filed)

    no_orphans = items.all_changes(before.items, (id, _, _) => {
      after.has_folder(id) or items.count_by(it => it.folder, id) == 0
    })

    checks.guard_rule("a folder stays while anything is in it", no_orphans)

    no_loops = items.all_changes(before.items, (id, _, _) => not after.is_in_a_loop(id))
    checks.guard_rule("no folder is inside itself", no_loops)
  }
}

pub fn State.has_folder(self, id: Str) -> Bool {
  id == root_id or @items.get(id)?.kind is some(:folder)
}

// A way up that takes more steps than there are items has passed one of them twice.
fn State.is_in_a_loop(self, id: Str) -> Bool {
  var above = Text(id)
  for _ in 0..=@items.size() { above = @items.get(above)?.folder_id else return false }

  true
}
