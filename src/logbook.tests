import ./desks { hinted_desk }
import ./shifts { early_turn }

fn hinted_logbook() -> Logbook {
  var earned = Career {}
  for index in 0..3 { earned.add(index, Record { stars: 3, score: 0 }) }
  Logbook.new(earned, Unfinished { duty_index: early_turn, desk: hinted_desk() })
}

test "a logbook reads back as it was written" {
  kept = each(Logbook.new(), hinted_logbook())
  back = Logbook.decode(kept.encode())
  expect back.career == kept.career and back.encode() == kept.encode()
  expect back.unfinished?.desk.shift == kept.unfinished?.desk.shift
}

// A player's logbook has these titles in it, so changing one would make it unreadable.
test "a logbook with a result for every shift still opens" {
  titles = [
    "Number, Please", "Make Way", "Hold the Line", "Leapfrog", "Full House", "Early Turn",
    "Market Day", "Influenza", "The Gale", "Election Night", "New Year's Eve",
  ]

  records = titles.map(title => json.quote(title) + `:{"stars":1,"score":-15}`).join(",")
  earned = Logbook.decode(`{"records":{` + records + "}}").career
  expect earned.records.values() == List.filled(11, Record { stars: 1, score: -15 })
}

test "a logbook that's cut short anywhere is damaged" {
  whole = each(Logbook.new(), hinted_logbook()).encode()
  expect Logbook.decode("") fails Damage.empty
  for size in 1..whole.size { expect Logbook.decode(whole[..size]) fails Damage.malformed }
}

test "other files aren't logbooks" {
  expect Logbook.decode(
    each("hello", `{}`, "[]", "null", `{"records":{},"notes":[]}`)
  ) fails Damage.malformed
}

fn damage_in(contents: Str) -> Damage? {
  _ = Logbook.decode(contents) catch damage { return damage }
  none
}

test "a logbook that describes something against the rules is damaged" {
  (abbott, crabb, daisy) =
    (`"on_hold"`, `{"to":7,"place":{"through":1}}`, `{"to":1,"place":{"through":2}}`)
  (from, to, damage) = each(
    (abbott, `{"through":1}`, Damage.malformed),  // on Col. Crabb's link
    (abbott, `{"through":3}`, Damage.malformed),
    (`{"to":5,`, `{"to":4,`, Damage.malformed),
    (`"stars":3`, `"stars":4`, Damage.malformed),
    (`{"middle":0}`, `{"middle":1}`, Damage.impossible_shift),  // the hint
    (`"countdown":170`, `"countdown":1700`, Damage.impossible_shift),
    ("Early Turn", "Leapfrog", Damage.impossible_shift),
    ("Early Turn", "Market Day", Damage.locked_shift),
    ("Make Way", "Market Day", Damage.locked_shift),
    ("Make Way", "Tea Break", Damage.unknown_shift),
  )

  whole = hinted_logbook().encode()
  expect damage_in(whole.replace(from, to)) == damage

  three_on_hold =
    whole.replace("{crabb},{daisy}", `{"to":7,"place":"on_hold"},{"to":1,"place":"on_hold"}`)
  expect Logbook.decode(three_on_hold) fails Damage.malformed
}

const logbook_before_undo: [u8] = embed "logbook_before_undo.json"

test "a shift that was saved before there was a u opens as it was, with nothing to take back" {
  kept = Logbook.decode(logbook_before_undo)
  expect kept.unfinished is some(left) and left.desk.shift.last_move is none
  again = kept.encode().replace(`"is_undo_refused":false,`, "").replace(`"earlier_news":[],`, "")
  expect again.bytes == logbook_before_undo
}

test "a bulletin that was saved when there was room for just one call still opens" {
  news = `"news":{"outcome":{"lost":"gave_up"},"from":1,"to":8,"points":20},`
  kept = Logbook.decode(logbook_before_undo.replace(`"hint":`, news + `"hint":`))
  expect kept.unfinished?.desk.shift.bulletin.news is some([only])
    and (only.from, only.points) == (1, 20)
}

test "a bulletin is written as it's read, with its last call apart from those before it" {
  earlier = `{"outcome":{"lost":"dropped"},"from":3,"to":2,"points":40,"tick":29}`
  last = `{"outcome":{"lost":"gave_up"},"from":1,"to":8,"points":20,"tick":30}`
  connection = `{"outcome":"connected","from":1,"to":8,"points":15,"tick":7}`
  bulletin = each(
    `"news":` + last + `,"earlier_news":[` + earlier + "]",
    `"news":` + connection + `,"earlier_news":[]`,
  )

  whole = hinted_logbook().encode().replace(`"earlier_news":[]`, bulletin)
  expect whole.contains(bulletin) and Logbook.decode(whole).encode() == whole
}
