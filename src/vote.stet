// A vote on one building's colors, as it's saved.
import server/store
import ../share/runner_up { RunnerUp }
import ../share/scheme { Scheme, max_schemes }
import ../share/turnout
import ../share/veto { Tally }

// A form shows the message that follows each `where`.
pub type Building = Text
  where not it.is_blank() and it.char_count() <= 80, "Name the building, in up to 80 characters."

pub type Message = Text where it.char_count() <= 600, "Keep the message to 600 characters."

pub data Details { building: Building, message: Message }

// What's settled as voting opens. From then on, a scheme is known by its position in the vote.
pub data Poll { tie_order: List<Size>, opened_at: Moment, closes_at: Moment }

pub data Outcome { closed_at: Moment, tally: Tally }

// A count of no rankings is saved as a tie of every scheme, but it chooses nothing.
pub fn Outcome.winner(self) -> Size? {
  if @tally.ballot_count > 0 { @tally.winner } else { none }
}

pub data Vote {
  details: Details,
  schemes: List<Scheme> = [],
  poll: Poll? = none,
  outcome: Outcome? = none,
}
  where schemes.size <= max_schemes
    and has_full_tie_order(poll, schemes.size)
    and (outcome is none or poll is not none)

fn has_full_tie_order(poll: Poll?, scheme_count: Size) -> Bool {
  opened = poll else return true
  veto.is_order(opened.tie_order, scheme_count)
}

pub type Stage = draft | open | closed

pub fn Vote.stage(self) -> Stage {
  if @poll is none { :draft } else if @outcome is none { :open } else { :closed }
}

pub fn Vote.takes_rankings(self, now: Moment) -> Bool {
  @outcome is none and @poll is some(poll) and now < poll.closes_at
}

// Everything that names a runner-up gets it from here. With very few rankings it would give away
// more of one than the winner does, so there's none, unless it's the only other scheme.
pub fn Vote.runner_up(self) -> RunnerUp? {
  outcome = try @outcome
  winner = try outcome.winner()
  if @schemes.size == 2 {
    return RunnerUp { scheme: if winner == 0 { 1 } else { 0 }, is_tied: false }
  }

  if outcome.tally.ballot_count < turnout.fewest_for_timeline { return none }
  RunnerUp.of(outcome.tally, (try @poll).tie_order)
}

// `Vote.runner_up` keeps to the rule, and names one just when it should, for any vote that has been
// counted.
pub proof fn names_the_runner_up(vote: Vote, ballots: [veto.Ballot]) {
  require vote.schemes.size > 1
  require every ballot in ballots { veto.is_order(ballot, vote.schemes.size) }
  claim if vote.outcome is none { vote.runner_up() is none }
  claim if vote.poll is some(poll)
      and veto.count(ballots, poll.tie_order) returns tally
      and identical(vote.outcome?.tally, some(tally)) {
    if ballots.size >= 3 or (ballots.size > 0 and vote.schemes.size == 2) {
      vote.runner_up() is some(second) and runner_up.is_runner_up(second, tally, poll.tie_order)
    } else {
      vote.runner_up() is none
    }
  }

  if vote.poll is some(poll) and ballots.size > 0 {
    runner_up.lasted_longest(ballots, poll.tie_order)
  }
}

pub data VoteIndexes { closes: store.Due }

pub VoteIndexes is store.Indexes<Text, Vote> {
  fn add_keys(edit self, _id: Text, vote: Vote) {
    if vote.outcome is none { @closes.add(vote.poll?.closes_at) }
  }
}
