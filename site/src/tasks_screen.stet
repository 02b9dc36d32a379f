// The project's tasks and folders.
import ../../src/outline
import ./layout { Layout }

view TasksScreen() at "/" in Layout {
  live everything = await Server.outline.list()

  <button on.click={Server.sign_out("/")}>"Sign out"</button>
  <ul class="list">
    for listed in @everything { <li>{listed.item.name}</li> }
  </ul>
}
