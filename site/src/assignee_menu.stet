// How an editor assigns a task, on its own screen and in a table.
import calls
import icons { Icon }
import locale
import widgets/menus
import ../../src/assignees { Assignees }
import ../../src/items
import ./values { AssigneeName, assignee_text }

pub view AssigneeMenu(id: Str, name: Str, assignee: Text?, people: Assignees) {
  live decision = calls.deciding_on(assignee)

  <menus.Menu
    class="plain assignee-menu"
    aria-label="Assignee of {name}: {assignee_text(assignee, people)}"
  >
    view label() {
      <AssigneeName user_id={assignee} people={people}/>
      <Icon name={icons.chevron_down} class="muted"/>
    }
    for choice in in_order(people) key choice else "" {
      if choice is some(user_id) and people.get(user_id)?.is_disabled == true { continue }
      <menus.RadioItem
        checked={choice == assignee}
        on.click={await Server.items.assign(id, @decision.seen, choice)}
      >
        <AssigneeName user_id={choice} people={people}/>
      </menus.RadioItem>
    }
  </menus.Menu>
}

// Nobody comes first, then the reader, and then the others by name.
pub fn in_order(people: Assignees) -> List<Text?> {
  var ids = people.keys()
  locale.sort_by(edit ids, id => assignee_text(id, people))
  var ordered: List<Text?> = [none]
  for id in ids.sorted_by(id => people.get(id)?.is_you != true) { ordered.push(id) }
  ordered
}
