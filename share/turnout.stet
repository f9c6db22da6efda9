// Without this, the office could close as soon as its friends had ranked.
pub fn allows_closing_early(ranked: Int, households: Int) -> Bool { ranked >= households - ranked }

expect allows_closing_early(2, 4) and allows_closing_early(3, 5)
expect not allows_closing_early(2, 5) and not allows_closing_early(0, 1)

// With fewer rankings than this, a count gives them away, so no more is told than its winner.
pub const fewest_for_timeline = 3

// What the result of such a vote names.
pub fn named_if_few(scheme_count: Int) -> Text {
  if scheme_count == 2 { "the winner and the runner-up" } else { "the winner" }
}

pub fn in_words(ranked: Int, households: Int) -> Text {
  "{ranked} of {households.with_noun("household", "households")} ranked"
}

pub const nobody_ranked = "Nobody ranked, so no scheme was chosen."
