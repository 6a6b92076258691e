// Values that several modules' tests use.
import ./score { Player }

// Once the seed has slid along the bottom row, it can never stop under the gap again.
pub const pitfall = """
  +---+---+---+
  |( )  o     |
  +---+   +---+
  |           |
  +---+---+---+
  """

pub fn player(name: Str) -> Player { Player.named(name) else panic("that's a name") }
