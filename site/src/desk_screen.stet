// The first screen.
import ./layout { Shell }

view DeskScreen() at "/" in Shell {
  <h1>"Correction desk"</h1>
  <a href="/panels">"See the panels"</a>
}
