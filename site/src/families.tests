import ./samples { Sample, end_gear, slip }
import ./train { Gear }

test "for every two sizes of gear, teeth meet just if they're of one family" {
  for neighbor in 8..=48 {
    for teeth in 8..=48 {
      var train = Train([Gear { teeth: neighbor }, Gear { teeth, seat: 5 }])
      slip(edit train, 2)
      families = family_count(train, 1)
      var pairs = Set<(Int, Int)>()
      for ahead in 0..neighbor * teeth {
        contact = train.contact(1, ahead: ahead)
        pairs.add((contact.pusher.number, contact.pushed.number))
      }

      for (pusher, pushed) in pairs {
        expect (pusher - neighbor_lead(train, 1)).floor_mod(families) == pushed % families
      }

      expect pairs.size == families * (neighbor / families) * (teeth / families)
    }
  }
}

test "a family is due for oil just if an oily tooth of it will meet a dry one" (
  sample: Sample,
  choice: u8,
) {
  train = sample.train()
  clutch_gear = end_gear(train.gears, choice)
  gear = train.gears[clutch_gear]
  cycle: Int = gear.teeth * train.gears[gear.driver].teeth / family_count(train, clutch_gear)
  contacts = List.filled_by(cycle, ahead => train.contact(clutch_gear, ahead: ahead))
  for family, prospect in prospects(train, clutch_gear) {
    pairs = contacts
      .filter(contact => contact.pushed.number % family_count(train, clutch_gear) == family)
      .map(contact => (train.oily.has(contact.pusher), train.oily.has(contact.pushed)))
    expect (prospect == :dry) == pairs.all(pair => pair == (false, false))
    expect (prospect == :due) == pairs.any(pair => pair.0 != pair.1)
  }
}
