// Says in words what the oil is doing, and keeps the score.
import ./clutches { Limits, Slip, letter }
import ./game { Status }
import ./play

table headline(status: Status) -> Str {
  :spreading => "The oil is spreading."
  :stopped   => "The oil has stopped spreading."
  :lifted    => "The clutch is out."
  :oiled     => "Not a squeak!"
}

fn advice() -> Text {
  total = play.train.tooth_count()
  dry = total - play.train.oily.size
  reach = if play.forecast == total {
    "every tooth"
  } else {
    "{play.forecast} of the {total} teeth"
  }

  is_too_soon = play.train.is_dry(play.clutch_gear)
  match play.status {
    :spreading if is_too_soon =>
      "It's too soon to slip: the blue gear is dry. The oil will reach {reach}."
    :spreading => "Let it run, and it will reach {reach}."
    :stopped => "A full cycle would reach none of the {dry} dry teeth. Time to slip the clutch."
    :lifted if is_too_soon => "Too soon! {present_slip()}, and the oil will reach {reach}."
    :lifted => "{present_slip()}, and the oil will reach {reach}."
    :oiled => verdict(play.slip_count, play.par)
  }
}

// A press that comes as the gear drops is for the next slip, so letting go can't change this one.
fn present_slip() -> Text {
  length = teeth(play.game.slip_if_released())
  if play.game.is_held and play.game.beat != :dropping {
    "Let go now to slip {length}"
  } else {
    "It's slipping {length}"
  }
}

fn teeth(count: Int) -> Text { count.with_noun("tooth", "teeth") }

view Hint(slips: [Slip]) {
  live over = play.slip_count + slips.size - play.par

  "Try a slip of {teeth(slips[0].teeth)}"
  if play.has_choice {
    " on " <span class="unbroken">"clutch {letter(slips[0].clutch)}"</span>
  }
  if @over == 0 { ". You can still make par." } else { ". The best from here is {@over} over par." }
}

fn verdict(slips: Int, par: Int) -> Text {
  if slips == 0 { return "The oil reached every tooth by itself." }
  remark = if slips == par { "It can't be done in fewer." } else { "It can be done in {par}." }
  "You oiled every tooth in {slips.with_noun("slip", "slips")}. {remark}"
}

pub view ClutchWarning(limits: Limits) {
  if limits.most is some(most) {
    <b class="worn">
      "It slips at least {teeth(limits.least)}, and drops back by itself at {most}."
    </b>
  } else if limits.least > 1 {
    <b class="worn">"It slips at least {teeth(limits.least)}."</b>
  }
}

pub view Coach() {
  <div class="coach {play.status.name}" role="status">
    <strong>{headline(play.status)}</strong>
    <p>
      if play.status == :stopped and play.hint is some(slips) {
        <Hint slips={slips}/>
      } else {
        {advice()}
      }
    </p>
  </div>
}

pub view Score() {
  live oily = play.train.oily.size
  live total = play.train.tooth_count()

  <dl class="score">
    <div>
      <dt>"Slips"</dt>
      <dd id="slips" class.over={play.slip_count > play.par}>"{play.slip_count}"</dd>
    </div>
    <div><dt>"Par"</dt><dd id="par">"{play.par}"</dd></div>
    <div class="oil-level">
      <dt>"Teeth oiled"</dt>
      <dd id="oiled">"{@oily} of {@total}"</dd>
      <dd class="gauge" aria-hidden="true">
        <span class="due" style.width="{100 * play.forecast / @total}%"></span>
        <span class="filled" style.width="{100 * @oily / @total}%"></span>
      </dd>
    </div>
  </dl>
}
