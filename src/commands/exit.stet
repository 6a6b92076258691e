// The program's exit codes, apart from 0.

pub const hopeless: u8 = 1
pub const not_a_win: u8 = 1
pub const not_in_book: u8 = 1
pub const error: u8 = 2
pub const undecided: u8 = 3
pub const interrupted: u8 = 130
