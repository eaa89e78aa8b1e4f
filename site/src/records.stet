// The fewest slips in which each clock on the shelf has been oiled, kept in the browser.
import json { Json }
import storage
import ./clocks { Clock }

data Records { fewest_slips: Map<Text, Size> = Map() }
Records is Json

live saved = storage.slot("records", Records {})

pub fn best(clock: Clock) -> Size? { @saved.value.fewest_slips.get(clock.name) }

pub fn note(clock: Clock, slips: Size) {
  if not clocks.all.has(clock) { return }
  @saved.change(it => {
    it.fewest_slips[clock.name] = min(it.fewest_slips.get(clock.name) else slips, slips)
  })
}

pub fn first_unoiled() -> Clock {
  clocks.all.first_where(clock => best(clock) is none) else clocks.all[0]
}
