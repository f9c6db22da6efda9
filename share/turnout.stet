// Without this, the office could close as soon as its friends had ranked.
pub fn allows_closing_early(ranked: Int, households: Int) -> Bool { ranked >= households - ranked }

expect allows_closing_early(2, 4) and allows_closing_early(3, 5)
expect not allows_closing_early(2, 5) and not allows_closing_early(0, 1)

// With fewer rankings than this, a count gives them away, so no more is told than its winner.
pub const fewest_for_timeline = 3

// What residents are told of that, while they rank and in such a result.
pub fn warning_of_no_timeline(scheme_count: Int) -> Text {
  (shown, _) = shown_if_few(scheme_count)
  "If fewer than {fewest_for_timeline} households rank, the result shows only {shown}."
}

pub fn why_no_timeline(scheme_count: Int) -> Text {
  (shown, verb) = shown_if_few(scheme_count)
  "Fewer than {fewest_for_timeline} households ranked, so only {shown} {verb} shown, since anything more could give a ranking away."
}

// Of two schemes, the winner tells everyone the runner-up anyway.
fn shown_if_few(scheme_count: Int) -> (Text, Text) {
  if scheme_count == 2 { ("the winner and the runner-up", "are") } else { ("the winner", "is") }
}

pub fn in_words(ranked: Int, households: Int) -> Text {
  "{ranked} of {households.with_noun("household", "households")} ranked"
}

pub const nobody_ranked = "Nobody ranked, so no scheme was chosen."
