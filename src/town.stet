// The people of Little Wimple. A small board has only the first few of each list.
import ./board { Line, max_lines }

pub table Temper | patience_percent: Int {
  easygoing      | 150
  ordinary       | 100
  impatient      | 60
}

pub data Townsperson { name: Text, temper: Temper, remark: Text }

// No name is longer than this, so that the largest board fits in 80 columns.
pub const name_width = 10

// Who is on each incoming line.
pub const callers: [Townsperson; max_lines] = [
  Townsperson { name: "Mrs Abbott", temper: :ordinary, remark: "And no listening in, dear." },
  Townsperson { name: "Mr Bloom", temper: :easygoing, remark: "Whenever you have a moment." },
  Townsperson { name: "Col. Crabb", temper: :impatient, remark: "At the double, operator!" },
  Townsperson { name: "Daisy", temper: :ordinary, remark: "Don't tell Mother I rang." },
  Townsperson { name: "Old Ezra", temper: :easygoing, remark: "Is this the end I talk into?" },
  Townsperson { name: "Miss Frost", temper: :ordinary, remark: "It's about the school play." },
  Townsperson { name: "Lady Grey", temper: :impatient, remark: "I am not used to waiting." },
  Townsperson { name: "PC Hobbs", temper: :ordinary, remark: "It concerns a missing goat." },
  Townsperson { name: "Ivy", temper: :easygoing, remark: "You'll never guess who I saw." },
  Townsperson { name: "Judge Jay", temper: :impatient, remark: "You are trying my patience." },
  Townsperson { name: "Capt. Keel", temper: :ordinary, remark: "Before the tide turns, please." },
  Townsperson { name: "The Lambs", temper: :ordinary, remark: "We both want a word." },
]

// Who is on each outgoing line.
pub const parties: [Text; max_lines] = [
  "Doctor", "Bakery", "Station", "Vicarage", "Red Lion", "Bank",
  "Garage", "Gazette", "Dairy", "Town Hall", "Butcher", "Cinema",
]

pub const doctor: Line = 0

pub const incoming_switches: [Text; 6] = ["Hill", "Mill", "Green", "Quay", "Heath", "Ford"]
pub const outgoing_switches: [Text; 6] = ["High", "Cross", "Fore", "Wharf", "Park", "Yard"]

// The key that selects a line's call, which is also its caller's initial.
pub fn letter(line: Line) -> Char { Char(u8(Int('a') + line)) }

pub fn line_for_letter(key: Char) -> Line? { Line.of(Int(key.lower_ascii()) - Int('a')) }

test "every name fits, and has its line's letter as an initial" {
  line = each(0..max_lines)
  expect callers[line].name.size <= name_width and parties[line].size <= name_width
  expect callers[line].name.words().any(word => line_for_letter(Char(word[0])) == line)
  expect line_for_letter(letter(line)) == line
}
