// Tells from the terminal's replies whether it's frozen. There are no ports here.

// Asks for the terminal's status. Unlike the cursor's position, the reply has no character that's
// one of the game's keys, apart from its Esc.
pub const query = "\x1b[5n"
const reply = "\x1b[0n"
const escape: u8 = 0x1b

// The Esc key in kitty's protocol, where the next key can't turn it into Alt.
const escape_key = "\x1b[27u"

// A new query goes out at each beat, whether or not the last was answered, so a steady lag leaves
// no gap in the replies. The gap that counts as a freeze is 1.4 to 1.6 seconds, which is more than
// a beat and a second's sudden lag, and less than two seconds.
pub const beat = 200ms
const beats_to_freeze = 8
pub const longest_silence = beat * beats_to_freeze

pub type Pulse {
  is_watching: Bool = false,
  has_answered: Bool = false,
  unanswered: Size = 0,
  // Silence is counted in beats and not by the clock, so time for which the program was stopped
  // isn't blamed on the terminal.
  silent_beats: Size = 0,
  // Input that the screen hasn't been given yet.
  unread: List<u8> = [],
  // How much of a reply the screen's input ends in.
  matched: Matched = 0,
}

type Matched = Int where 0 <= it <= reply.size

pub fn Pulse.new() -> Pulse { Pulse {} }

pub fn Pulse.set_watching(edit self, is_watching: Bool) { @is_watching = is_watching }

// Silence means nothing from a terminal that has never answered.
pub fn Pulse.is_frozen(self) -> Bool { @has_answered and @silent_beats >= beats_to_freeze }

// Returns true if the terminal has just become frozen.
pub fn Pulse.count_beat(edit self) -> Bool {
  if not @is_watching or @silent_beats >= beats_to_freeze { return false }
  @silent_beats += 1
  @is_frozen()
}

// A query may have been lost, so an Esc that's held back needs another to settle it.
pub fn Pulse.should_ask(self) -> Bool { @is_watching or @is_holding_escape(0) }

pub fn Pulse.count_query(edit self) { @unanswered += 1 }

pub fn Pulse.is_reply_due(self) -> Bool { @has_answered and @unanswered > 0 }

// The screen takes an Esc for a key if nothing follows within 50 ms, but the rest of a reply can be
// any time behind. So while a reply is due, an Esc that ends the input waits for the next byte.
fn Pulse.is_holding_escape(self, at: Size) -> Bool {
  @is_reply_due() and at == @unread.size - 1 and @unread[at] == escape
}

pub fn Pulse.receive(edit self, bytes: [u8]) {
  if @is_holding_escape(0) and bytes.first() is some(next) and next is not '[' | 'O' {
    @unread = copy escape_key.bytes
  }

  @unread.extend(bytes)
}

// Returns the next piece of input for the screen, which may be empty. Replies stay in it, since
// the screen ignores them. The reply that ends a freeze also ends its piece, and counts only at the
// next call, so that the keys that were typed blind are handled while the freeze still holds.
pub fn Pulse.next_input(edit self, max_bytes: Size) -> List<u8> {
  if @matched == reply.size { @hear_reply() }
  var size = 0
  while size < min(@unread.size, max_bytes) and @matched < reply.size {
    if @is_holding_escape(size) { break }
    byte = @unread[size]
    @matched = if byte == reply[@matched] { @matched + 1 } else { Int(byte == escape) }
    size += 1
    if @matched == reply.size and not @is_frozen() { @hear_reply() }
  }

  rest = @unread.split_off(size)
  replace(edit @unread, rest)
}

fn Pulse.hear_reply(edit self) {
  (@has_answered, @silent_beats, @matched) = (true, 0, 0)

  // A reply may be to a program that ran before this one.
  if @unanswered > 0 { @unanswered -= 1 }
}
