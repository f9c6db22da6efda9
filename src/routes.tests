// Runs generated steps on the server and on a plain model of NOTES.md, and compares what everyone
// is shown and mailed after each. The rules can't notice a fair request being refused, and this
// can.
import calls { Seen }
import random
import server/scenarios { Checkpoint, TestClient, checkpoint, kill, start, wait }
import ../share/veto { Ballot }
import ./account
import ./main { play }
import ./people
import ./record { Deed }
import ./scenes { Block, id_of, joined, opened, signed_in }

type Person = ann | bo | cy | di

// People only come to the first three flats, so that they often meet.
type Step =
  | join(Person, flat: Int)
  | withdraw(Person)
  | let_in(Person, guest: Person)
  | let_in_promoted(Person, guest: Person)
  | show_out(Person, guest: Person)
  | rank(Person, Ballot)
  | reset(flat: Int)
  | add_household
  | lock_out_briefly(Person)
  | promote_briefly(Person)
  | switch_emails(Person)
  | postpone
  | close_early
  | pass_time
  | run_out_of_time
  | restart

data Place { flat: Int, is_let_in: Bool }

data Model {
  places: Map<Person, Place> = Map(),
  ballots: Map<Int, Ballot> = Map(),  // by flat
  household_count: Int = 4,
  deeds: List<Deed> = [],
  closes_at: Moment,
  is_closed: Bool = false,
  act_times: List<Moment> = [],  // of the office's acts on households
  unsubscribed: List<Person> = [],
  emails: List<(Text, Text)> = [],  // to whom, and the subject
}

// Two of these outlast a wait, and one doesn't.
const pause = 37h

// `times` has the time of every such act so far, by the server's clock.
fn Model.act(edit self, take deed: Deed, times: [Moment]) {
  at = times[@act_times.size]
  @act_times.push(at)
  @deeds.push(deed)
  if @closes_at < at + 72h {
    @closes_at = at + 72h
    @deeds.push(:postponed(@closes_at))
  }
}

fn Model.home(self, person: Person) -> Int? {
  place = try @places.get(person)
  if place.is_let_in { place.flat } else { none }
}

fn Model.hosts(self, host: Person, guest: Person) -> Bool {
  host != guest and @home(host) is some(flat) and @places.get(guest)?.flat == flat
}

fn Model.mail_everyone(edit self, subject: Str, only_unranked: Bool = false) {
  for person in Person.all {
    flat = @home(person) else continue
    if @unsubscribed.has(person) or (only_unranked and @ballots.has(flat)) { continue }
    @emails.push((person.name, subject))
  }
}

fn Model.close(edit self) {
  @is_closed = true
  @mail_everyone("the result")
}

fn Model.pass(edit self, from: Moment, to: Moment) {
  if @is_closed { return }
  if @closes_at - from > 48h >= @closes_at - to {
    @mail_everyone("your household hasn't ranked yet", only_unranked: true)
  }

  if to >= @closes_at { @close() }
}

// Returns whether the server should accept the step.
fn Model.apply(edit self, step: Step, sent_at: Moment, now: Moment, times: [Moment]) -> Bool {
  match step {
    :join(person, flat) => {
      if @places.get(person) is some(place) { return place.flat == flat }
      @places[person] = Place { flat, is_let_in: not @places.any((_, it) => it.flat == flat) }
    }
    :withdraw(person) => {
      if @home(person) is not none { return false }
      _ = @places.swap_remove(person)
    }
    :let_in(host, guest) => {
      if not @hosts(host, guest) { return false }
      @places[guest] = Place { flat: @home(host) else never, is_let_in: true }
    }
    :let_in_promoted(host, guest) => {
      is_promoted = @apply(:promote_briefly(guest), sent_at, now, times)
      return not is_promoted and @apply(:let_in(host, guest), sent_at, now, times)
    }
    :show_out(host, guest) => {
      if not @hosts(host, guest) { return false }
      _ = @places.swap_remove(guest)
    }
    :lock_out_briefly(person) => if @home(person) is some(flat) and not @is_closed {
      @act(:disabled("Flat {flat}"), times)
      @act(:enabled("Flat {flat}"), times)
    }
    :promote_briefly(person) => return @is_closed or not @places.has(person)
    :switch_emails(person) => if @unsubscribed.has(person) {
      @unsubscribed.retain(other => other != person)
    } else {
      @unsubscribed.push(person)
    }
    :pass_time | :run_out_of_time => @pass(sent_at, now)
    :restart => {}

    // The rest are only for while voting is open.
    _ if @is_closed => return false
    :rank(person, ballot) => @ballots[@home(person) else return false] = ballot
    :reset(flat) => {
      for person in Person.all {
        if @home(person) == flat { @emails.push((person.name, "your household was reset")) }
      }

      @places.retain((_, place) => place.flat != flat)
      _ = @ballots.swap_remove(flat)
      @act(:reset("Flat {flat}"), times)
    }
    :add_household => {
      @household_count += 1
      @act(:added("Flat {@household_count}"), times)
    }
    :postpone => {
      @closes_at += 10m
      @deeds.push(:postponed(@closes_at))
    }
    :close_early => {
      if @ballots.size * 2 < @household_count { return false }
      if @act_times.any(at => now - at < 72h) { return false }
      @close()
    }
  }

  true
}

data Cast { block: Block, clients: List<TestClient>, ids: List<Text>, since: Checkpoint }

// Returns whether the server accepted the step. `model` has yet to take it.
fn Cast.send(edit self, step: Step, model: Model) -> Bool {
  (office, id) = (copy @block.office, copy @block.id)
  reply = match step {
    :join(person, flat) =>
      @clients[Int(person)].post_call(Server.homes.join(@block.flat(flat).code))
    :withdraw(person) => @clients[Int(person)].post_call(Server.homes.withdraw_request(id))
    :let_in(host, guest) => @clients[Int(host)].post_call(Server.homes.let_in(id, @ids[Int(guest)]))
    :show_out(host, guest) =>
      @clients[Int(host)].post_call(Server.homes.show_out(id, @ids[Int(guest)]))
    :rank(person, ballot) => {
      seen = Seen.of(@clients[Int(person)].send(Server.rankings.mine(id)))
      @clients[Int(person)].post_call(Server.rankings.save(id, seen, ballot))
    }
    :reset(flat) => office.post_call(Server.roll.reset(id, Seen.of(@block.flat(flat))))
    :add_household => office.post_call(Server.roll.add(id, "Flat {model.household_count + 1}"))
    :switch_emails(person) => @clients[Int(person)].post_call(
      Server.account.set_wants_emails(model.unsubscribed.has(person))
    )
    :postpone => office.post_call(Server.polls.postpone(id, model.closes_at + 10m))
    :close_early => office.post_call(@block.closing())
    :promote_briefly(person) => {
      promotion = office.post_call(Server.people.set_role(@ids[Int(person)], :manager))
      office.send(Server.people.set_role(@ids[Int(person)], :resident))
      promotion
    }
    :let_in_promoted(host, guest) => {
      _ = office.post_call(Server.people.set_role(@ids[Int(guest)], :manager))
      answer = @clients[Int(host)].post_call(Server.homes.let_in(id, @ids[Int(guest)]))
      office.send(Server.people.set_role(@ids[Int(guest)], :resident))
      answer
    }
    :lock_out_briefly(person) => {
      office.send(Server.people.set_disabled(@ids[Int(person)], true))
      office.send(Server.people.set_disabled(@ids[Int(person)], false))
      @clients[Int(person)] = signed_in(person.name)
      return true
    }
    :pass_time => {
      if not model.is_closed { wait(pause) }
      return true
    }
    :run_out_of_time => {
      if not model.is_closed { wait(model.closes_at - Clock.now() + 5s) }
      return true
    }
    :restart => {
      kill()
      start([])
      return true
    }
  }

  // A 500 would mean that a route had left it to `State.rules` to refuse.
  expect reply.status() is 200 | 400 | 404
  reply.status() == 200
}

fn Cast.act_times(self) -> List<Moment> {
  deeds = @block.office.send(Server.votes.deeds(@block.id))
  deeds.filter(((_, deed)) => deed is not :postponed(_)).map(((at, _)) => at)
}

// Returns that scheme, and whether another loser lasted just as long.
fn longest_lasting_loser(tally: veto.Tally, tie_order: [Size]) -> (Size, Bool) {
  losers = tie_order.filter(scheme => scheme != tally.winner)
  lasted = losers.map(scheme => tally.rounds.count(round => not round.end.stocks[scheme].is_zero()))
  longest = lasted.max() else never
  (losers[lasted.find(longest) else never], lasted.count(it => it == longest) > 1)
}

fn Cast.compare(self, model: Model) {
  overview = @block.overview()
  expect overview.household_count == model.household_count
  expect overview.ranked_count == model.ballots.size
  expect @block.deeds() == model.deeds
  poll = overview.poll else never
  expect poll.closes_at == model.closes_at
  tally = veto.count(model.ballots.values(), poll.tie_order)
  expect @block.tally() == if model.is_closed and model.ballots.size >= 3 { tally } else { none }
  expect overview.winner
    == if model.is_closed and model.ballots.size >= 1 { tally.winner } else { none }
  expect overview.runner_up.map(it => (it.scheme, it.is_tied))
    == if model.is_closed and model.ballots.size >= 3 {
      longest_lasting_loser(tally, poll.tie_order)
    } else {
      none
    }

  wait(100ms)
  expect @since.outgoing_calls("MAIL")
      .map(call => (call.header("to"), call.header("subject")))
      .sorted()
    == model.emails
      .map(((name, subject)) => (Text("{name}@example.com"), Text("Alder Court: {subject}")))
      .sorted()

  for person in Person.all {
    (client, flat) = (@clients[Int(person)], model.home(person))
    expect client.send(Server.votes.list()) == if flat is none { [] } else { [copy overview] }
    expect client.send(Server.rankings.mine(@block.id))?.worst_first
      == model.ballots.get(flat else 0)
    is_waiting = flat is none and model.places.has(person)
    expect client.send(Server.homes.my_requests()).size == Int(is_waiting)

    home = client.send(Server.homes.mine(@block.id))
    expect home?.name == flat.map(number => "Flat {number}")
    expect (home?.housemates else []).map(it => (it.name, it.is_let_in)).sorted()
      == Person.all
        .filter(other => model.hosts(person, other))
        .map(other => (Text(other.name), model.home(other) is not none))
  }
}

// Most steps are residents', so that there's something to count by the time that voting closes.
fn draw_step(edit rng: random.Rng) -> Step {
  (person, other, flat) = (Person.all[rng.below(4)], Person.all[rng.below(4)], 1 + rng.below(3))
  var ballot = veto.positions(3)
  rng.shuffle(edit ballot)
  match rng.below(50) {
    0..=8 => :join(person, flat)
    9..=17 => :rank(person, ballot)
    18..=23 => :let_in(person, other)
    24..=26 => :show_out(person, other)
    27 | 28 => :withdraw(person)
    29 | 30 => :reset(flat)
    31 | 32 => :close_early
    33 | 34 => :lock_out_briefly(person)
    35 | 36 => :promote_briefly(person)
    37 => :add_household
    38 => :postpone
    39..=42 => :pass_time
    43 | 44 => :switch_emails(person)
    45..=48 => :let_in_promoted(person, other)
    else => :restart
  }
}

test "the server agrees with a plain model of a vote" (seed: u64) with scenarios {
  set_time_limit(2m)
  var rng = random.new(seed)
  steps = List.filled_by(50, at => if at == 40 { :run_out_of_time } else { draw_step(edit rng) })
  play(() => {
    block = opened(lasting: 130h)
    clients = Person.all.map(person => joined(person.name))
    ids = Person.all.map(it => id_of(block.office, it.name))
    var cast = Cast { block, clients, ids, since: checkpoint() }
    var model = Model { closes_at: block.closes_at() }
    for step in steps {
      sent_at = Clock.now()
      is_accepted = cast.send(step, model)
      (now, times) = (Clock.now(), cast.act_times())

      // A change's time is cut to whole milliseconds.
      for at in times[model.act_times.size..] { expect sent_at - 1ms < at <= now }
      expect (step, is_accepted) == (step, model.apply(step, sent_at, now, times))
      cast.compare(model)
    }
  })
}
