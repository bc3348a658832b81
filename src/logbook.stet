// What's kept from one launch to the next, and how it's written as JSON. There are no ports here.
import json { Json }
import ./audit
import ./career { Career, Record, has_earned, is_no_worse }
import ./desk { Desk, SavedDesk }
import ./roster { DutyIndex, duties }

pub data Unfinished { duty_index: DutyIndex, desk: Desk }

pub type Logbook { pub readonly career: Career, pub readonly unfinished: Unfinished? }
  // The only shift that's kept is a timed one that has been earned, has begun and isn't over.
  claim if @unfinished is some(left) { can_keep(@career, left) }

pub spec fn can_keep(earned: Career, left: Unfinished) -> Bool {
  left.desk.shift.duty == duties[left.duty_index]
    and has_earned(earned, left.duty_index)
    and left.desk.is_mid_shift()
}

pub fn Logbook.new(
  take earned: Career = Career {},
  take unfinished: Unfinished? = none,
) -> Logbook {
  proved require if unfinished is some(left) { can_keep(earned, left) }

  Logbook { career: earned, unfinished }
}

// Keeps the better of each result.
pub fn Logbook.add_records(edit self, other: Career) {
  claim is_no_worse(@career, old @career) and is_no_worse(@career, other)

  for index in 0..duties.size {
    if other.records.get(index) is some(best) { @career.add(index, best) }
  }
}

// Shifts go by their titles, so that the roster can grow.
data Pages { records: Map<Text, Record>, unfinished: UnfinishedPage? }
data UnfinishedPage { title: Text, desk: SavedDesk }

Pages is Json { is_saved = true }

pub table Damage   | reason: Str {
  empty            | "it's empty"
  malformed        | "it's cut short, garbled or breaks the rules of the board"
  unknown_shift    | "it names a shift that isn't on the roster"
  locked_shift     | "it has a shift that its stars haven't opened"
  impossible_shift | "its unfinished shift breaks the rules"
}

// The text doesn't end in a newline, so that no part of it is a whole logbook.
pub fn Logbook.encode(self) -> Text {
  var records = Map<Text, Record>()
  for index, duty in duties {
    if @career.records.get(index) is some(best) { records[duty.title] = best }
  }

  unfinished = @unfinished.map(left => UnfinishedPage {
    title: duties[left.duty_index].title,
    desk: left.desk.saved(),
  })

  json.encode(Pages { records, unfinished })
}

pub fn Logbook.decode(contents: [u8]) -> Logbook {
  if contents.is_empty() { fail Damage.empty }
  pages = json.decode_saved<Pages>(contents) catch _ { fail Damage.malformed }
  var earned = Career {}
  for title, best in pages.records { earned.add(index_of(title), best) }
  for index, _ in earned.records {
    if earned.locked_by(index) is not none { fail Damage.locked_shift }
  }

  page = pages.unfinished else return Logbook.new(earned)
  duty_index = index_of(page.title)
  if earned.locked_by(duty_index) is not none { fail Damage.locked_shift }
  open = Desk.restore(duties[duty_index], page.desk) else fail Damage.impossible_shift
  if not audit.is_possible(open.shift, page.desk.traffic) { fail Damage.impossible_shift }
  Logbook.new(earned, Unfinished { duty_index, desk: open })
}

fn index_of(title: Str) -> DutyIndex {
  duties.find_where(duty => duty.title == title) else fail Damage.unknown_shift
}
