// The first screen.
import ./layout { Shell }

view FindingsScreen() at "/" in Shell {
  <main class="flow"><p class="empty">"No calls have been logged yet."</p></main>
}
