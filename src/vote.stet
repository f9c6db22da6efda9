// A vote on one building's colors, as it's saved.
import ../share/scheme { Scheme, max_schemes }

// A form shows the message that follows each `where`.
pub type Building = Text
  where not it.is_blank() and it.char_count() <= 80, "Name the building, in up to 80 characters."

pub type Message = Text where it.char_count() <= 600, "Keep the message to 600 characters."

pub data Details { building: Building, message: Message }

pub data Vote { details: Details, schemes: List<Scheme> = [] } where schemes.size <= max_schemes
