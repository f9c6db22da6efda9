// Reads the list of households that the office types or pastes.
import calls
import unicode
import ./household { HouseholdName, max_households }
import ./names

// There's one to a line, and a line such as "Flat 1..24" stands for each of those numbers.
pub fn read(typed: Str) -> List<HouseholdName> {
  var found = List<HouseholdName>()
  for line in typed.lines() {
    found += expand(unicode.trim(line))
    check_count(found.size)
  }

  if found.is_empty() { fail refusal("Enter at least one household.") }
  found
}

// Refuses additions that would make the list too long, or put a name on it twice.
pub fn check_additions(listed: [HouseholdName], added: [HouseholdName]) {
  check_count(listed.size + added.size)
  var seen = Set.of(listed.map(name => names.key(name)))
  for name in added {
    key = names.key(name)
    if seen.has(key) { fail refusal("{name} would be on the list twice.") }
    seen.add(key)
  }
}

// Each name is checked as it's made, so a long line isn't copied for every number.
fn expand(line: Str) -> List<HouseholdName> {
  if line.is_empty() { return [] }
  (start, some(end)) = line.cut_text("..") else return [checked(line)]
  prefix = start.first_bytes((start.bytes.find_last_where(byte => not byte.is_digit()) else -1) + 1)
  digits = start.strip_prefix(prefix) else ""
  (some(first), some(last)) = (digits.parse_digits(10), end.parse_digits(10))
    else fail refusal("Write a range with two numbers at the end, as in Flat 1..24.")
  if last < first { fail refusal("A range has to count upward.") }
  check_count(last - first)
  List.filled_by(last - first + 1, step => {
    checked("{prefix}{"{first + step}".pad_start(digits.size, '0')}")
  })
}

fn checked(name: Str) -> HouseholdName {
  HouseholdName.of(name) else fail refusal("Keep each name to 40 characters.")
}

fn check_count(count: Int) {
  if count > max_households {
    fail refusal("A vote can have at most {max_households.with_commas()} households.")
  }
}

fn refusal(message: Str) -> calls.CallError { calls.invalid(message, field: "names") }
