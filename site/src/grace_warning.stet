// What the office is told before it does something to a household during voting.
import ../../share/grace_period

pub fn text() -> Text {
  "Voting then stays open for at least {grace_period.hours} hours: a sooner closing time is postponed, and you can't close early until they've passed."
}
