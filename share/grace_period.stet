// How long voting stays open after the office adds or resets a household, or disables or restores
// one of its residents.
pub const hours = 72
