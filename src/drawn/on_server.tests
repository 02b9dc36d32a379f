// Makes drawn edits in a scene, through the real server.
import server/scenarios { TestClient }
import ../../share/item { root_id }
import ../helpers/edits { add_folder, add_task, move_to, remove, rename_to, restore, set_to }
import ../outline
import ./project { Project }
import ./steps { Step }

// Returns the ids that a step's positions stand for.
pub fn set_up(ann: TestClient) -> List<Text> {
  (a, b) = (add_folder(ann, "A"), add_folder(ann, "B"))
  c = add_folder(ann, "C", a)
  (d, unborn) = (add_folder(ann, "D", c), add_task(ann, "Unborn", c))
  remove(ann, unborn)  // To someone who joins after this, restoring it adds it.
  (in_b, in_c, in_d) =
    (add_task(ann, "In B", b), add_task(ann, "In C", c), add_task(ann, "In D", d))
  [root_id, a, b, c, d, in_b, in_c, in_d, unborn]
}

pub fn project_for(member: TestClient) -> Project {
  Map.of(member.send(Server.outline.list()), it => (it.id, it.item))
}

pub fn make_edit(by: TestClient, first: Project, now: Project, ids: [Text], step: Step) {
  match step {
    :rename(i, is_x) if now.has(ids[i]) => rename_to(by, ids[i], if is_x { "X" } else { "Y" })
    :name_after(i, other) if now.has(ids[i]) and first.get(ids[other]) is some(it) => {
      rename_to(by, ids[i], it.name)
    }
    :set_status(i, status) if now.has(ids[i]) => set_to(by, ids[i], status)
    :move(i, to) if now.has(ids[i]) => move_to(by, ids[i], ids[to])
    :delete_or_restore(i) if now.has(ids[i]) => remove(by, ids[i])
    :delete_or_restore(i) => restore(by, ids[i])
    else => {}
  }
}
