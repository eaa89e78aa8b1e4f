// One attempt at a clock: its clutches, the player's button and the count of slips. The game moves
// in beats, and the button only takes effect between them. That keeps every mesh on a whole tooth.
import ./circuits { circuits_at, oil_keeps_to_its_circuits, reach_at }
import ./clutches {
  Limits, Clutches, Slip, are_on_end_gears, can_make, gear_of, is_spent, lengths, teeth_slipped_by,
}
import ./cycle { has_stopped_spreading }
import ./plans {
  at_first, finishes, is_within_reach, oiled_train_is_finished, slip_stays_within_reach,
}
import ./settling { stopped_oil_meets_its_reach }
import ./train { Gear, Tooth, Train, first_drop, is_connected, slipped_after, touches }

// While the gear is out, its neighbor slips one tooth and then is poised there, over and over.
pub type Beat = turning | lifting | slipping | poised | dropping

pub type Status = spreading | stopped | lifted | oiled

pub type Game {
  pub readonly train: Train,
  pub readonly clutches: Clutches,
  // The clutch that the button works.
  pub readonly chosen: Int = 0,
  pub readonly beat: Beat = :turning,
  pub readonly is_held: Bool = false,
  // The slips that have finished.
  pub readonly slips: List<Slip> = [],
  // How many teeth the present slip has let by.
  slip: Size = 0,
  // A press is remembered until the end of the turn, so that a quick tap isn't lost.
  pub readonly is_lift_due: Bool = false,
}
  claim are_on_end_gears(@train.gears, @clutches)
  claim 0 <= @chosen < @clutches.size and not is_spent(@clutches, @slips, @chosen)

  // No gear is ever out but the chosen one.
  claim @train.lifted
    == (if @beat is :slipping | :poised | :dropping { some(@clutch_gear()) } else { none })

  // Each clutch's slips add up to the teeth that have gone by its gear.
  claim every clutch in 0..@clutches.size {
    @train.slipped[gear_of(@train.gears, @clutches, clutch)]
      == teeth_slipped_by(@slips, clutch) + (if clutch == @chosen { @slip } else { 0 })
  }

  // Every slip keeps to its clutch's limits, and a pinned clutch makes at most one.
  claim can_make(@clutches, [], @slips)
  claim match @beat {
    :turning | :lifting => @slip == 0
    :slipping => @limits().allows(max(@slip + 1, @limits().least))
    :poised => @limits().allows(max(@slip, @limits().least))
    :dropping => @limits().allows(@slip)
  }

  // Whenever the slips were made, the oil is no further than the planner allows for their lengths.
  claim is_within_reach(@train, @slipped_before(), lengths(@slips))

  // Only a press makes a lift due. The gear stays in until one is, and each lift uses its press up.
  claim every method except [press] {
    if @is_lift_due { old @is_lift_due }
  }
  claim every method {
    if old @beat == :turning and @beat != :turning { old @is_lift_due and not @is_lift_due }
  }
  claim if @is_lift_due { @beat is :turning | :dropping }

  // Once the gear has gone back in, it takes another press to lift it.
  claim every method {
    if old @train.lifted is not none and @train.lifted is none { @beat == :turning }
  }

  // From a press until that gear is back in mesh, the same clutch stays chosen.
  claim every method except [choose, finish_beat] { @chosen == old @chosen }
  claim every method {
    if old @is_lift_due or old @beat != :turning {
      @chosen == old @chosen or (old @beat == :dropping and @beat == :turning)
    }
  }

  // Only the end of a beat moves a gear or any oil, and nothing changes the clock itself.
  claim every method except [finish_beat] {
    identical(@train, old @train) and @beat == old @beat and @slips == old @slips
  }
  claim every method {
    @clutches == old @clutches and @train.gears == old @train.gears
  }

pub fn Game.new(gears: [Gear], clutches: Clutches) -> Game {
  require is_connected(gears) and are_on_end_gears(gears, clutches)
  claim result.clutches == clutches and result.train.gears == gears
  claim result.beat == :turning and result.slips.is_empty() and result.chosen == 0
  claim not result.is_held and not result.is_lift_due
  claim every tooth: Tooth { result.train.oily.has(tooth) == (tooth == first_drop) }

  Game { train: Train(gears), clutches }
}

// The limits of the chosen clutch.
fn Game.limits(self) -> Limits { @clutches[@chosen] }

pub fn Game.clutch_gear(self) -> Int { gear_of(@train.gears, @clutches, @chosen) }

pub fn Game.is_spent(self, clutch: Int) -> Bool { is_spent(@clutches, @slips, clutch) }

// Whether the choice is free, which it isn't from a press until that gear is back in mesh.
fn Game.can_choose(self) -> Bool { @beat == :turning and not @is_lift_due }

pub fn Game.choose(edit self, clutch: Int) {
  require 0 <= clutch < @clutches.size
  claim @chosen
    == (if old @beat != :turning or old @is_lift_due or old @is_spent(clutch) {
      old @chosen
    } else {
      clutch
    })

  // It's free, and moves no gear and no oil.
  claim identical(self, Game { ..old self, chosen: @chosen })
  claim every progress: Progress { @poses(progress) == (old self).poses(progress) }
  claim @reach_without_waiting_press() == old @reach_without_waiting_press()

  if @can_choose() and not @is_spent(clutch) { @chosen = clutch }
}

pub fn Game.status(self) -> Status {
  claim (result == :stopped)
    == (@beat == :turning and has_stopped_spreading(@train) and not @train.is_oiled())
  claim (result == :oiled) == (@beat == :turning and @train.is_oiled())
  claim (result == :lifted) == (@beat != :turning)

  if @beat != :turning { return :lifted }
  if @train.is_oiled() { return :oiled }
  if has_stopped_spreading(@train) { :stopped } else { :spreading }
}

pub spec fn Game.is_win_of(self, gears: [Gear], clutches: Clutches) -> Bool {
  @status() == :oiled and @train.gears == gears and @clutches == clutches
}

// The slips of a game that's won are enough to finish the circuits, whenever they were made.
pub proof fn win_finishes_the_circuits(game: Game) {
  require game.status() == :oiled
  claim finishes(at_first(game.train), lengths(game.slips))

  oiled_train_is_finished(game.train, lengths(game.slips))
}

pub fn Game.press(edit self) {
  claim @is_held

  // A new press is never lost, unless it carries on a slip. A repeat of one does nothing.
  claim if old @is_held or @beat is :lifting | :slipping | :poised {
    @is_lift_due == old @is_lift_due
  } else {
    @is_lift_due
  }

  claim @is_press_spent() == (old @is_held and old @is_press_spent())

  if not @is_held and @beat is :turning | :dropping { @is_lift_due = true }
  @is_held = true
}

pub fn Game.release(edit self) {
  claim not @is_held and @is_lift_due == old @is_lift_due

  @is_held = false
}

// Whether the last press has done all that it can, so that only a new one could start a slip.
pub fn Game.is_press_spent(self) -> Bool { not @is_lift_due and @beat is :turning | :dropping }

// Whether the gear is poised, and has no reason to stay out.
pub fn Game.is_ready_to_drop(self) -> Bool {
  @beat == :poised and (@slip == @limits().most or (not @is_held and @slip >= @limits().least))
}

// Whether the gear is poised at a tooth where a worn clutch won't let it drop.
pub fn Game.is_stuck(self) -> Bool {
  claim result == (@beat == :poised and not @limits().allows(@slip))

  @beat == :poised and @slip < @limits().least
}

// How many more teeth would go by, if the button were let go now.
fn Game.teeth_still_to_slip(self) -> Size {
  match @beat {
    :turning | :dropping => 0
    :lifting | :slipping => max(@limits().least - @slip, 1)
    :poised => max(@limits().least - @slip, 0)
  }
}

pub fn Game.slip_if_released(self) -> Int { @slip + @teeth_still_to_slip() }

// The train as it would stand just before it meshed, if the button were let go now and no press
// were waiting to lift a gear.
pub fn Game.train_without_waiting_press(self) -> Train {
  claim result.gears == @train.gears and result.slipped == @slipped_if_released()
  claim reach_at(result, result.slipped) == @reach_without_waiting_press()

  var train = @train
  for teeth in 0..@teeth_still_to_slip() {
    invariant train.gears == @train.gears
      and train.slipped == slipped_after(@train.slipped, @clutch_gear(), teeth)

    spec before = train
    train.lift(@clutch_gear())
    train.turn()
    proof oil_keeps_to_its_circuits(before, train, @slipped_if_released())
  }

  train
}

// How far each gear had slipped before the present slip.
spec fn Game.slipped_before(self) -> [Int] { slipped_after(@train.slipped, @clutch_gear(), -@slip) }

spec fn Game.slipped_if_released(self) -> [Int] {
  slipped_after(@slipped_before(), @clutch_gear(), @slip_if_released())
}

// How many teeth the oil would reach, if the button were let go now and no press were waiting. The
// forecast, in waiting.stet, is this number once any waiting press has lifted its gear.
pub spec fn Game.reach_without_waiting_press(self) -> Int {
  reach_at(@train, @slipped_if_released())
}

// The oil can't come to rest on any other number of teeth.
pub proof fn oil_rests_at_its_reach(game: Game) {
  claim if game.status() is :stopped | :oiled {
    game.train.oily.size == game.reach_without_waiting_press()
  }

  if game.status() is :stopped | :oiled { stopped_oil_meets_its_reach(game.train) }
}

pub fn Game.finish_beat(edit self) {
  // Oil is never lost, and a dry tooth only gets it from an oily one that it's touching.
  claim every tooth: Tooth {
    if (old @train.oily).has(tooth) {
      @train.oily.has(tooth)
    } else if @train.oily.has(tooth) {
      touches(@train, tooth, old @train.oily)
    }
  }

  // Whenever teeth are brought together, an oily one does oil the other.
  claim if old @beat is :turning | :slipping | :dropping {
    every tooth: Tooth {
      if touches(@train, tooth, old @train.oily) { @train.oily.has(tooth) }
    }
  }

  // A slip is counted each time that the gear goes back in, and at no other time.
  claim @slips.size
    == old @slips.size
      + (if old @train.lifted is not none and @train.lifted is none { 1 } else { 0 })

  // Earlier slips stay as they were, so a new one's length is the teeth that went by during it.
  claim @slips[..old @slips.size] == old @slips

  // It's counted against the clutch that made it. If that's pinned, it's spent, and A is chosen.
  claim if old @beat == :dropping {
    @slips[@slips.size - 1].clutch == old @chosen
      and @is_spent(old @chosen) == old @limits().is_pinned
      and @chosen == (if old @limits().is_pinned { 0 } else { old @chosen })
  } else {
    @chosen == old @chosen
  }

  // A press does lift the gear, as long as a tooth is dry.
  claim (@beat == :lifting)
    == (old @beat == :turning and old @is_lift_due and not @train.is_oiled())

  // A press that's made as the gear drops is kept for the next turn.
  claim if old @beat != :turning { @is_lift_due == old @is_lift_due }

  // It drops at the first tooth that the clutch allows once it's let go, and at the last if not.
  claim (@beat == :dropping)
    == (old @beat == :poised
      and @limits().allows(@slip)
      and not (@is_held and @limits().allows(@slip + 1)))
  claim @is_held == old @is_held

  // A press is spent once its slip starts to drop, or the clock is won before it can lift the gear.
  claim @is_press_spent()
    == (old @is_press_spent()
      or @beat == :dropping
      or (old @beat == :turning and @train.is_oiled()))

  // Once the button is let go, the slip that was shown is the one that's recorded.
  claim if old @beat != :turning and not @is_held {
    old @slip_if_released()
      == if @beat == :turning { @slips[@slips.size - 1].teeth } else { @slip_if_released() }
  }

  // The oil's reach only changes when the gear lifts, or is held out for another tooth.
  claim @reach_without_waiting_press() == old @reach_without_waiting_press()
    or @beat == :lifting
    or (@is_held and old @beat == :poised and @beat == :slipping)

  // No gear jumps: each beat begins just where the last one ended.
  claim @poses(0) == old @poses(whole)

  match @beat {
    :turning => {
      @train.turn()
      if replace(edit @is_lift_due, false) and not @train.is_oiled() { @beat = :lifting }
    }
    :lifting => {
      @train.lift(@clutch_gear())
      @beat = :slipping
    }
    :slipping => {
      @train.turn()
      @slip += 1
      @beat = :poised
    }
    :poised => @beat = if @is_ready_to_drop() { :dropping } else { :slipping }
    :dropping => {
      proof slip_stays_within_reach(
        @train,
        @slipped_before(),
        lengths(@slips),
        @clutch_gear(),
        @slip,
      )
      @train.mesh()
      @slips.push(Slip { clutch: @chosen, teeth: replace(edit @slip, 0) })
      if @clutches[@chosen].is_pinned { @chosen = 0 }
      @beat = :turning
    }
  }

  // Which circuits have oil depends on how far each gear has slipped, so the claims on the oil's
  // reach need these steps. `slipped_before` moves on only as a slip is counted.
  prove if old @beat == :dropping {
    @slipped_before() == old @slipped_if_released()
      and lengths(@slips) == lengths(old @slips) + [old @slip]
  } else {
    @slipped_before() == old @slipped_before()
  }

  // In mesh there's no present slip, so letting go would add nothing to it.
  prove if old @beat == :turning { @slipped_before() == old @slipped_if_released() }

  // `slipped_if_released` moves on only when the gear lifts, or is held out for another tooth.
  prove if not (@beat == :lifting or (@is_held and old @beat == :poised and @beat == :slipping)) {
    @slipped_if_released() == old @slipped_if_released()
  }

  // The oil has got no further than the counted slips allow, which keeps `is_within_reach` true.
  prove circuits_at(@train, @slipped_before()) == circuits_at(old @train, @slipped_before()) by {
    if old @beat is :turning | :slipping | :dropping {
      oil_keeps_to_its_circuits(old @train, @train, @slipped_before())
    }
  }

  // Nor has it got into a new circuit where the gear was going to drop, so its reach stands.
  prove circuits_at(@train, old @slipped_if_released())
      == circuits_at(old @train, old @slipped_if_released()) by {
    if old @beat is :turning | :slipping | :dropping {
      oil_keeps_to_its_circuits(old @train, @train, old @slipped_if_released())
    }
  }
}

// Parts of a beat, of a tooth and of the clutch's travel are all counted in thousandths.
pub const whole = 1000
pub type Progress = Int where 0 <= it <= whole

// How far a gear has turned, and how far it has been pulled away.
pub data Pose { turned: i128, lift: Progress = 0 }

// Where to draw each gear, part of the way through a beat.
pub fn Game.poses(self, progress: Progress) -> List<Pose> {
  claim result.size == @train.gears.size

  // Unless a gear is all the way out, it's a whole number of teeth behind the first.
  claim every pose in result {
    pose.lift == whole or (result[0].turned - pose.turned) % whole == 0
  }

  claim every gear, pose in result {
    if @beat == :turning or gear != @clutch_gear() { pose.lift == 0 }
  }

  // Between beats, which is when oil passes, the gears are drawn just where the rules have them.
  claim every gear, pose in result {
    if progress == 0 {
      pose.turned == (@train.turned - @train.slipped[gear]) * whole
        and pose.lift == (if @train.lifted == gear { whole } else { 0 })
    }
  }

  List.filled_by(@train.gears.size, gear => @pose(gear, progress))
}

fn Game.pose(self, gear: Int, progress: Progress) -> Pose {
  turned = i128(@train.turned - @train.slipped[gear]) * whole
  is_on_clutch = gear == @clutch_gear()
  match @beat {
    :lifting if is_on_clutch => Pose { turned, lift: progress }
    :slipping | :poised if is_on_clutch => Pose { turned, lift: whole }
    :dropping if is_on_clutch => Pose { turned, lift: whole - progress }
    :turning | :slipping => Pose { turned: turned + progress }
    :lifting | :poised | :dropping => Pose { turned }
  }
}
