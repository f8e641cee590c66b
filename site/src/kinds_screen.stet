// The kinds of work.
import ../../src/kinds
import ./layout { Layout }

view KindsScreen() at "/" in Layout {
  live all_kinds = await Server.kinds.list()

  <h1>"Kinds of work"</h1>
  <ul class="list">
    for kind in @all_kinds { <li>{kind.details.name}</li> }
  </ul>
  <button on.click={Server.sign_out("/")}>"Sign out"</button>
}
