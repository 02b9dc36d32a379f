// How an editor sets a task's status, on its own screen and in a table.
import calls
import icons { Icon }
import widgets/menus
import ../../share/item { Status }
import ../../src/items
import ./values { KindIcon, StatusBadge }

pub view StatusButtons(id: Str, status: Status) {
  live decision = calls.deciding_on(status)

  <div class="segmented" role="group" aria-label="Set the status">
    for choice in Status.all key choice {
      <button
        aria-pressed={choice == status}
        on.click={await Server.items.set_status(id, @decision.seen, choice)}
      >
        <span class="wide-only"><KindIcon kind={:task(choice)}/></span>{choice.label}
      </button>
    }
  </div>
}

pub view StatusMenu(id: Str, name: Str, status: Status) {
  live decision = calls.deciding_on(status)

  <menus.Menu class="plain status-menu" aria-label="Status of {name}: {status.label}">
    view label() {
      <StatusBadge status={status}/><Icon name={icons.chevron_down} class="muted"/>
    }
    for choice in Status.all key choice {
      <menus.RadioItem
        checked={choice == status}
        on.click={await Server.items.set_status(id, @decision.seen, choice)}
      >
        {choice.label}
      </menus.RadioItem>
    }
  </menus.Menu>
}
