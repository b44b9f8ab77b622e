// The manager's list of tables.
import ./layout { Shell }
import ../../src/tables

view TablesScreen() at "/" in Shell {
  live tables = await Server.tables.list()

  <h1>"Tables"</h1>
  if @tables.is_empty() { <p class="empty">"No tables yet."</p> }
  <ul class="list">
    for listed in @tables { <li>{listed.name}</li> }
  </ul>
}
