// The buttons and keys that choose a clutch, on a clock that has several.
import widgets/list_keys { Move }
import widgets/shortcuts { Command, Listener }
import ./clutches { Limits, letter }
import ./play

var listener = Listener()

live commands = [
  Command { id: Move.previous, label: "Previous clutch", keys: "left" },
  Command { id: Move.next, label: "Next clutch", keys: "right" },
]

pub fn key_down(event: KeyEvent) {
  if event.repeat or not play.has_choice { return }
  move = @listener.press(event, @commands) else return
  next =
    list_keys.item_after(move, Size(play.chosen), play.spent.size, :wrap, i => not play.spent[i])
  if next is some(clutch) { play.choose(clutch) }
}

pub view Chooser() {
  <div class="chooser" role="group" aria-label="Clutches">
    for clutch, limits in play.clock.clutches key clutch {
      <Choice clutch={clutch} limits={limits} is_spent={play.spent[clutch]}/>
    }
    // The keys and a spent pin change the choice without moving the focus.
    <span class="sr-only" role="status">"Clutch {letter(play.chosen)} is chosen."</span>
  </div>
}

fn lengths(limits: Limits, to: Str) -> Text {
  if limits.most is some(most) { return "{limits.least}{to}{most} teeth" }
  if limits.least == 1 { "any length" } else { "{limits.least} or more teeth" }
}

view Choice(clutch: Int, limits: Limits, is_spent: Bool) {
  live is_chosen = clutch == play.chosen
  live pin: List<Text> = if is_spent {
    ["spent"]
  } else if limits.is_pinned {
    ["pinned"]
  } else {
    []
  }

  live states: List<Text> = if @is_chosen { ["chosen"] + @pin } else { @pin }
  live label: List<Text> = ["Clutch {letter(clutch)}", lengths(limits, " to ")] + @pin

  // A button that was really disabled would lose the focus as its pin is spent.
  <button
    id="choose-{letter(clutch)}"
    class="plain choice"
    aria-label={@label.join(", ")}
    aria-pressed={@is_chosen}
    aria-disabled={is_spent}
    on.click={play.choose(clutch)}
  >
    <span class="limits"><b>{letter(clutch)}</b>" {lengths(limits, "–")}"</span>
    <span class="state">{@states.join(", ")}</span>
  </button>
}
