// The kinds of work.
import ../../src/kinds
import ./layout { Shell }

view KindsScreen() at "/" in Shell {
  live all_kinds = await Server.kinds.list()

  <h1>"Kinds of work"</h1>
  <ul class="list">
    for kind in @all_kinds { <li>{kind.details.name}</li> }
  </ul>
}
