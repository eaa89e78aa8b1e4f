// Lets the player cut a train of their own.
import ./circuits { shared_factor }
import ./clocks { Clock }
import ./shelf { Thumbnail }

const fewest_gears = 2
const most_gears = 5

var counts: List<clocks.CustomCount> = [20, 30, 10]

fn summary(clock: Clock) -> Text {
  factor = shared_factor(clock.gears())
  if factor == 1 {
    return "No factor divides them all, so the oil needs no help."
  }

  "They all share a factor of {factor}, so par is {clock.par()}."
}

pub view Workshop(on.build: Clock) {
  live clock = clocks.custom(@counts)

  <div class="preview"><Thumbnail clock={@clock}/></div>
  for i, count in @counts key i {
    <div class="gear-size">
      <span>"Gear {i + 1}"</span>
      <input type="range" aria-label="Gear {i + 1}" min="8" max="32" value={edit @counts[i]}/>
      <span class="teeth">"{count} teeth"</span>
    </div>
  }
  <p class="summary" role="status">{summary(@clock)}</p>
  <div class="row">
    <button disabled={@counts.size == most_gears} on.click={@counts.push(20)}>"Add a gear"</button>
    <button disabled={@counts.size == fewest_gears} on.click={_ = @counts.pop()}>
      "Remove one"
    </button>
    <button class="primary end" on.click={on.build(@clock)}>"Wind it up"</button>
  </div>
}
