import tasks

test "each line is a household, or a range of them" {
  expect read(" Lodge \r\n\nFlat 9..11\nÉ08..10\n3-12").join("|")
    == "Lodge|Flat 9|Flat 10|Flat 11|É08|É09|É10|3-12"
  expect read("1..1000").size == 1_000
}

test "a mistake in the list is explained" {
  expect read(" \n") fails e and e.message == "Enter at least one household."
  expect read("Flat 5..2") fails e and e.message == "A range has to count upward."
  expect read(each("Flat A..D", "1..4B", "..")) fails e and e.message.contains("two numbers")
  expect read("x".repeat(41)) fails e and e.message == "Keep each name to 40 characters."
  expect read(each("0..1000", "0..9223372036854775807", "A1..600\nB1..600")) fails e
    and e.message == "A vote can have at most 1,000 households."
}

test "a list takes little more memory than its text, whichever part of it is long" {
  long = each("x", "0", "9", " ", ".", "\nA1..1000").repeat(20_000)
  var parts: List<Text> = ["Flat ", "1", "..", "1000"]
  parts.insert(each(0..=4), long)
  typed = parts.join("")
  limits = tasks.Limits { memory: 20 * typed.size + 500_000 }
  expect tasks.isolated(limits: limits, () => read(typed).size catch _ { 0 }) <= max_households
}
