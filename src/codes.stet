// The codes on households' letters, such as 7KQM-2X9D-HT4B.
import clock

// This leaves out what's easily misread on paper: 0, 1, I, L and O. Twelve of these hold 59 bits.
const alphabet = "23456789ABCDEFGHJKMNPQRSTUVWXYZ"

pub fn draw() -> Text {
  // Those numbers are drawn ahead of time, so each copy of a process would make the same codes.
  claim never uses Random.below

  grouped(List.filled_by(12, _ => alphabet[clock.random_id(alphabet.size)]))
}

// Spells a typed code as it's saved, whatever its case, spaces and hyphens.
pub fn tidy(typed: Str) -> Text {
  grouped(typed.bytes.upper_ascii().filter(byte => byte is 'A'..='Z' | '0'..='9'))
}

fn grouped(symbols: [u8]) -> Text { symbols.chunks(4).map(group => group.utf8_lossy()).join("-") }

expect tidy(" 7kqm 2x9d–ht4b\n") == "7KQM-2X9D-HT4B"
expect tidy("") == ""

test "each of a code's twelve places can hold any of 31 symbols" {
  drawn = List.filled_by(1_000, _ => draw())
  expect drawn.all(code => code.size == 14 and tidy(code) == code)
  for at in 0..14 {
    expect Set.of(drawn.map(code => code[at])).size == if at % 5 == 4 { 1 } else { 31 }
  }
}
