// A color scheme. A form shows the message that follows each `where`.

pub const min_schemes = 2
pub const max_schemes = 12

pub type SchemeName = Text
  where not it.is_blank() and it.char_count() <= 40, "Name the scheme, in up to 40 characters."

pub type Description = Text where it.char_count() <= 300, "Keep the description to 300 characters."

pub type Paint = Text where is_hex_color(it), "Give a color such as #a3b18a."

fn is_hex_color(text: Str) -> Bool {
  text.size == 7 and text.strip_prefix("#") is some(digits) and digits.parse_digits(16) is not none
}

pub data Paints { walls: Paint, base: Paint, trim: Paint, doors: Paint }

// What the office says about a scheme.
pub data Design { name: SchemeName, description: Description, paints: Paints }

pub data Scheme { key id: Text, design: Design }
