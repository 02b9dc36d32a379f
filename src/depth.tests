import server/scenarios { TestClient }
import ../share/item { root_id }
import ./catch_up { report_for }
import ./items { add_folder, add_task, current, move_to, remove }
import ./main { play }
import ./sample { Crew, crew }

pub const too_deep = "Folders can go 20 levels deep at most."

// Nests the folders L1 to L20, and returns their ids by level, from the root's.
pub fn nest(by: TestClient) -> List<Text> {
  var levels: List<Text> = [root_id]
  for level in 1..=20 { levels.push(add_folder(by, "L{level}", levels[level - 1])) }
  levels
}

test "a folder at level 20 takes a task, but no folder" with scenarios {
  play(() => {
    Crew { ann, logo, archive, .. } = crew()
    levels = nest(ann)
    _ = add_task(ann, "Deep", levels[20])
    move_to(ann, logo, levels[20])
    expect add_folder(ann, "L21", levels[20]) fails e and e.message == too_deep
    expect move_to(ann, archive, levels[20]) fails e and e.message == too_deep
  })
}

test "a move is refused if a folder inside would go too deep" with scenarios {
  play(() => {
    Crew { ann, maya, sprint, .. } = crew()
    (levels, report) = (nest(ann), report_for(maya))
    expect move_to(ann, sprint, levels[19]) fails e and e.message == too_deep
    expect report_for(maya) == report and not report.entries.any(it => it.id == sprint)
    move_to(ann, sprint, levels[18])
    expect current(ann, sprint).folder_id == levels[18]
  })
}

test "a folder isn't restored while its place is too deep" with scenarios {
  play(() => {
    Crew { ann, archive, .. } = crew()
    levels = nest(ann)
    remove(ann, levels[20])
    move_to(ann, levels[1], archive)
    expect ann.send(Server.items.restore(levels[20])) fails e and e.message == too_deep
    move_to(ann, levels[1], root_id)
    ann.send(Server.items.restore(levels[20]))
    expect current(ann, levels[20]).folder_id == levels[19]
  })
}
