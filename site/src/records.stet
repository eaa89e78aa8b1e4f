// The fewest slips in which each clock on the shelf has been oiled, kept in the browser.
import json { Json }
import storage
import ./clocks { Clock }

data Records { fewest_slips: Map<Text, Size> = Map() }
Records is Json { is_saved = true }

live saved = storage.slot("records", Records {}, from_text: read_records)

fn read_records(text: Str) -> Records? {
  if json.try_decode<Records>(text) is some(intact) { return intact }

  // Each score is read by itself, so that a bad one doesn't take the others with it.
  options = json.Options { allow_duplicates: true, keep_deeper_raw: true }
  document = json.parse_with(text, options) catch _ { return none }
  var records = Records {}
  for score in try document.at("fewest_slips").as_object() {
    if json.try_decode<Size>(score.value.json()) is some(slips) { records.add(score.name, slips) }
  }

  records
}

fn Records.add(edit self, name: Str, slips: Size) {
  @fewest_slips[name] = min(@fewest_slips.get(name) else slips, slips)
}

pub fn best(clock: Clock) -> Size? { @saved.value.fewest_slips.get(clock.name) }

pub fn note(clock: Clock, slips: Size) {
  if not clocks.all.has(clock) { return }
  @saved.change(it => it.add(clock.name, slips))
}

pub fn first_unoiled() -> Clock {
  clocks.all.first_where(clock => best(clock) is none) else clocks.all[0]
}
