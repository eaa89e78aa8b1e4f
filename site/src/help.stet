// The instructions.
import widgets/shortcuts
import ./toolbar

pub view Help() {
  <p>"One tooth is oiled, and it oils every tooth it touches. Get oil onto all of them."</p>
  <ol>
    <li>
      <strong>"Let the oil spread. "</strong>
      "Gears whose tooth counts share a factor keep meeting in the same pairs, so it soon stops."
    </li>
    <li>
      <strong>"Hold the button, or Space. "</strong>
      "The blue gear pulls away, and its neighbor slips ahead a tooth at a time."
    </li>
    <li>
      <strong>"Watch the chart. "</strong>
      "Teeth in the same wedge are a family, and only meet each other. Each tooth that slips turns the "
      "outer ring by one wedge, and a green wedge has oil on its way to dry teeth."
    </li>
    <li>
      <strong>"Let go at the right instant. "</strong>
      "A hold is one slip, however long it lasts. Par is the fewest slips that can do the job."
    </li>
  </ol>
  <p>
    <strong>"Skipping the wait. "</strong>
    "Press Skip, or F, and the oil goes at once as far as the advice says it will. It costs nothing. "
    "During a slip, it lets go of the clutch for you."
  </p>
  <p>
    <strong>"Choosing a clutch. "</strong>
    "Later clocks have two or three, lettered A, B and C, each with its own limits. Choose one by its "
    "button, by clicking its gear, or with the Left and Right keys, and its gear turns blue. Choosing is "
    "free, but has to wait until a slip is over. Slips on all the clutches add up to one score."
  </p>
  <p>
    <strong>"Pins. "</strong>
    "A pinned clutch is good for one slip. Then it's spent, even if the slip gained nothing, and A is "
    "chosen instead. Start over restores the pins."
  </p>
  <p>
    "With a screen reader, click the button once to take hold of the clutch, and again to let go. "
    "That's one slip too. A key or a pointer can take the hold over, and it ends by itself if a worn "
    "clutch drops or you leave the game. A mouse's click or a finger's tap makes the shortest slip."
  </p>
  <p class="muted">"Slow gives you longer to let go. Fast only shortens the wait between slips."</p>
  <shortcuts.Sheet commands={toolbar.commands}/>
}
