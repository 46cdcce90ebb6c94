// The first screen.
import ./layout { Shell }

view RaceScreen() at "/" in Shell {
  <h1>"Runners"</h1>
  <p class="empty">"The organizer hasn't listed any runners yet."</p>
}
