import ./samples { Sample, run_until_still, slip }
import ./train { Gear }

test "the forecast is where the oil really ends up" (sample: Sample) {
  var train = sample.train()
  forecast = final_reach(train)
  run_until_still(edit train)
  expect train.oily.size == forecast
}

test "for every two sizes of gear, teeth meet just if they're of one family" {
  for neighbor in 8..=48 {
    for teeth in 8..=48 {
      var train = Train([Gear { teeth: neighbor }, Gear { teeth, seat: 5 }])
      slip(edit train, 2)
      families = family_count(train)
      var pairs = Set<(Int, Int)>()
      for ahead in 0..neighbor * teeth {
        contact = train.contact(1, ahead: ahead)
        pairs.add((contact.pusher.number, contact.pushed.number))
      }

      for (pusher, pushed) in pairs {
        expect (pusher - neighbor_lead(train)).floor_mod(families) == pushed % families
      }

      expect pairs.size == families * (neighbor / families) * (teeth / families)
    }
  }
}
