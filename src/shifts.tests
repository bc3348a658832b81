// The shifts by name, for the tests of other modules. Each is a position in `roster.duties`.
import ./roster { DutyIndex, duties }

pub const number_please = titled("Number, Please")
pub const make_way = titled("Make Way")
pub const hold_the_line = titled("Hold the Line")
pub const leapfrog = titled("Leapfrog")
pub const full_house = titled("Full House")

// The shifts are timed from here on.
pub const early_turn = titled("Early Turn")
pub const influenza = titled("Influenza")
pub const the_gale = titled("The Gale")

// This is the last shift. It has twelve lines, and gives a parked call ten seconds.
pub const new_years_eve = titled("New Year's Eve")

fn titled(title: Str) -> DutyIndex {
  duties.find_where(duty => duty.title == title) else panic("no shift has that title")
}
