// A timed shift as the logbook keeps it. The names of these fields are in the file's JSON.
part of shift

// The roster has the rest of a shift.
pub data SavedShift {
  board: Board,
  tickets: [Ticket; max_lines],
  ticks_worked: Size,
  tally: Tally,
  // These two are the bulletin.
  news: News?,
  earlier_news: List<News> = [],
  hint: SavedHint?,
  last_move: LastMove?,
}

pub data SavedHint { line: Line, moves: List<Move> }

pub fn Shift.saved(self) -> SavedShift {
  (news, earlier_news) = @bulletin.saved()
  SavedShift {
    board: @board,
    tickets: @tickets,
    ticks_worked: @ticks_worked,
    tally: @tally,
    news,
    earlier_news,
    hint: @hint.map(shown => SavedHint { line: shown.line, moves: shown.chain.moves }),
    last_move: @last_move,
  }
}

// Returns none if the hint doesn't work, the last move couldn't have been made, or the bulletin
// breaks its rules.
pub fn Shift.restore(duty: Duty, saved: SavedShift) -> Shift? {
  if saved.last_move is some(made) and (saved.tally.moves == 0 or not made.fits(saved.board)) {
    return none
  }

  var hint: Hint? = none
  if saved.hint is some(shown) {
    moves = try Chain.of(saved.board, shown.moves)
    if shown.moves.is_empty() or not moves.connects(shown.line) { return none }
    hint = Hint { line: shown.line, chain: moves }
  }

  Shift {
    duty,
    board: saved.board,
    tickets: saved.tickets,
    ticks_worked: saved.ticks_worked,
    tally: saved.tally,
    bulletin: try Bulletin.restore(saved.news, saved.earlier_news),
    hint,
    last_move: saved.last_move,
    par: 0,
  }
}
