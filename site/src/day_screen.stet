// The first screen.
import ./layout { Shell }

view DayScreen() at "/" in Shell {
  <h1>"Today"</h1>
  <p class="empty">"No rounds yet."</p>
}
