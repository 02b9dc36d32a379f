// The project's tasks and folders.
import ../../src/outline
import ./layout { Shell }

view TasksScreen() at "/tasks" in Shell {
  live everything = await Server.outline.list()

  <ul class="list">
    for listed in @everything { <li>{listed.item.name}</li> }
  </ul>
}
