// What the scenes share: a vote at Alder Court, at each stage of its life.
import calls { ExportCall, Seen }
import test_tabs { BrowserTab }
import server/scenarios { TestClient, wait }
import ../share/scheme { Design, Paints }
import ../share/veto { Tally }
import ./account { joined, signed_in }
import ./closing
import ./drafts
import ./homes
import ./people { id_of }
import ./polls { Terms }
import ./rankings
import ./record { Deed }
import ./roll { Entry }
import ./vote { Details }
import ./votes { Overview }

pub data Block { office: TestClient, id: Text }

pub fn design(name: Str) -> Design {
  paints = Paints { walls: "#a3b18a", base: "#588157", trim: "#ffffff", doors: "#344e41" }
  Design { name, description: "", paints }
}

pub fn drafted(building: Str = "Alder Court") -> Block { drafted_by(signed_in("admin"), building) }

// The schemes are at positions 0, 1 and 2.
pub fn drafted_by(
  office: TestClient,
  building: Str,
  schemes: [Str] = ["Brick", "Moss", "Sky"],
) -> Block {
  id = office.send(Server.drafts.create(Details { building, message: "" }))
  for name in schemes { office.send(Server.drafts.add_scheme(id, design(name))) }
  office.send(Server.roll.add(id, "Flat 1..4"))
  Block { office, id }
}

// Early in a vote that lasts this long, nothing that the office does moves the closing time.
pub const a_week = 24h * 7

pub fn opened(building: Str = "Alder Court", lasting: Duration = 1h) -> Block {
  block = drafted(building)
  block.office.send(block.opening_until(Clock.now() + lasting))
  block
}

// Each ballot is saved by the next flat. This also returns the first flat's resident.
pub fn ranked(ballots: List<List<Size>>, lasting: Duration = 1h) -> (Block, TestClient) {
  block = opened(lasting: lasting)
  residents = List.filled_by(ballots.size, at => block.resident("resident{at + 1}", at + 1))
  for at, ballot in ballots { block.rank(residents[at], ballot) }
  (block, residents[0])
}

// Voting lasts an hour.
pub fn Block.opening(self) -> ExportCall<()> { @opening_until(Clock.now() + 1h) }

pub fn Block.opening_until(self, closes_at: Moment) -> ExportCall<()> {
  Overview { details, schemes, .. } = @overview()
  households = @office.send(Server.roll.list(@id)).map(entry => entry.name)
  Server.polls.open(@id, Seen.of(Terms { details, schemes, households }), closes_at)
}

pub fn Block.closing(self) -> ExportCall<()> {
  Server.closing.close_early(@id, Seen.of(@overview().deed_count))
}

// A tab that's in view keeps asking for changes, and days of that are too much for a scene.
pub fn look_away(tab: BrowserTab, time: Duration) {
  tab.hide()
  wait(time)
  tab.show()
  wait(5s)
}

pub fn Block.flat(self, number: Int) -> Entry {
  copy @office.send(Server.roll.list(@id))[number - 1]
}

pub fn Block.address(self) -> Text { "/votes/{@id}" }

pub fn Block.overview(self) -> Overview { @office.send(Server.votes.get(@id)) }

pub fn Block.closes_at(self) -> Moment { (@overview().poll else panic("a draft")).closes_at }

pub fn Block.tally(self) -> Tally? { @office.send(Server.votes.full_outcome(@id))?.tally }

pub fn Block.deeds(self) -> List<Deed> {
  @office.send(Server.votes.deeds(@id)).map(((_, deed)) => deed)
}

// Signs someone up, and has them use a flat's code.
pub fn Block.resident(self, name: Str, flat: Int) -> TestClient {
  person = joined(name)
  _ = person.send(Server.homes.join(@flat(flat).code))
  person
}

pub fn Block.housemate_id(self, resident: TestClient) -> Text {
  copy (resident.send(Server.homes.mine(@id)) else panic("not a resident")).housemates[0].id
}

// Ann and Bo, who both live in flat 1.
pub fn Block.couple(self) -> (TestClient, TestClient) {
  (ann, bo) = (@resident("ann", 1), @resident("bo", 1))
  ann.send(Server.homes.let_in(@id, @housemate_id(ann)))
  (ann, bo)
}

pub fn Block.rank(self, resident: TestClient, worst_first: List<Size>) {
  seen = Seen.of(resident.send(Server.rankings.mine(@id)))
  _ = resident.send(Server.rankings.save(@id, seen, worst_first))
}

pub fn Block.reset(self, flat: Int) { @office.send(Server.roll.reset(@id, Seen.of(@flat(flat)))) }

pub fn Block.disable(self, name: Str) {
  @office.send(Server.people.set_disabled(id_of(@office, name), true))
}
