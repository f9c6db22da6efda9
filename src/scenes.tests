// The helpers that the test files share. A scene runs the real server and the real page on a
// simulated network, disk and clock, which starts on 1 March 2027, just after 09:00 UTC. Only
// `play`, which starts one, is elsewhere.
import calls { ExportCall, Seen }
import test_tabs { BrowserTab, css }
import time
import server/scenarios {
  Checkpoint, Reply, TestClient, anonymous, as_user, becomes_true, checkpoint, last_as_reply,
  move_clock, wait,
}
import ../share/scheme { Design, Paints }
import ../share/veto { Ballot, Tally }
import ./account
import ./closing
import ./drafts
import ./homes
import ./people
import ./polls { Terms }
import ./rankings { OwnRanking }
import ./record { Deed }
import ./reset
import ./roles { Role }
import ./roll { Entry }
import ./vote { Details }
import ./votes { Overview }

// ## Time

// Takes a day and a time in 2027, in UTC, such as "04-30 18:00".
pub fn utc(when: Str) -> Moment {
  time.parse("2027-{when.replace(" ", "T")}:00Z") else panic("not a time")
}

pub fn wait_until(moment: Moment) { wait(moment - Clock.now()) }

// ## Accounts

// `Server.FILE.NAME(…)` makes the call that the page would. A client's `send` sends it and returns
// the result, or fails as it would on the page. `post_call` returns the whole reply.
pub fn joined(name: Str) -> TestClient {
  since = checkpoint()
  _ = post_join(name, none)
  as_user(name).with_login(post_join(name, mailed_code(name, since)))
}

pub fn post_join(name: Str, code: Text?) -> Reply {
  anonymous().post_call(Server.account.join(name, "{name}@example.com", "a-password", code))
}

// Returns the code in the newest mail to them, which starts with that or with a link that ends in
// it.
pub fn mailed_code(name: Str, since: Checkpoint) -> Text {
  to_them: Text = "MAIL {name.lower_ascii()}@example.com"
  expect becomes_true(20s, () => not since.outgoing_calls(to_them).is_empty())
  line = copy last_as_reply(since.outgoing_calls(to_them)).body.lines()[0]
  Text(line.cut('#').1 else line)
}

// The settings in `play` add an admin, who is `signed_in("admin")`.
pub fn signed_in(name: Str) -> TestClient {
  signing_in = Server.account.sign_in("{name}@example.com", "a-password")
  as_user(name).with_login(anonymous().post_call(signing_in))
}

pub fn join_by_form(tab: BrowserTab, name: Str) {
  tab.click("Create an account")
  tab.type("Email", "{name}@example.com")
  tab.type("Name", name)
  tab.type("Password", "a-password")
  since = checkpoint()
  tab.click("Join")
  tab.type("Code", mailed_code(name, since))
  tab.click("Join")
}

pub fn sign_in_by_form(tab: BrowserTab, name: Str, password: Str) {
  tab.type("Email", "{name}@example.com")
  tab.type("Password", password)
  tab.click("Sign in")
}

// Returns someone whom the admin has invited, and their account's id.
pub fn invited(name: Str, role: Role = :resident) -> (TestClient, Text) {
  (admin, since) = (signed_in("admin"), checkpoint())
  admin.send(Server.people.invite(name, "{name}@example.com", role))
  anonymous().send(Server.reset.set_password(mailed_code(name, since), "a-password"))
  (signed_in(name), id_of(admin, name))
}

pub fn id_of(staff: TestClient, name: Str) -> Text {
  everyone = staff.send(Server.people.list())
  copy (everyone.first_where(it => it.email == "{name}@example.com") else panic("not listed")).id
}

// ## A vote, at each stage of its life

pub data Block { office: TestClient, id: Text }

// A scene's vote has the first few of these schemes, so each is always at the same position.
pub const scheme_names: List<Text> = ["Brick", "Moss", "Chalk", "Sky"]
pub const brick: Size = 0
pub const moss: Size = 1
pub const chalk: Size = 2
pub const sky: Size = 3

// No two are alike, so that a wrong one shows.
pub table paints_of(name: Str) -> Paints {
  "Brick" => Paints { walls: "#b5533c", base: "#7a3b2e", trim: "#f4ede4", doors: "#3d2b24" }
  "Moss"  => Paints { walls: "#a3b18a", base: "#588157", trim: "#ffffff", doors: "#344e41" }
  "Chalk" => Paints { walls: "#efece4", base: "#b8b2a4", trim: "#fbfaf7", doors: "#5b6770" }
  "Sky"   => Paints { walls: "#a9cbe3", base: "#5f8bab", trim: "#f2f7fa", doors: "#22425c" }
  else    => Paints { walls: "#999999", base: "#666666", trim: "#cccccc", doors: "#333333" }
}

pub fn design(name: Str) -> Design { Design { name, description: "", paints: paints_of(name) } }

pub fn drafted(building: Str = "Alder Court", schemes: Size = 3, flats: Int = 4) -> Block {
  drafted_by(signed_in("admin"), building, schemes, flats)
}

// Signing in is slow, so a test that drafts many votes does that just once.
pub fn drafted_by(office: TestClient, building: Str, schemes: Size, flats: Int) -> Block {
  id = office.send(Server.drafts.create(Details { building, message: "" }))
  for name in scheme_names[..schemes] { office.send(Server.drafts.add_scheme(id, design(name))) }
  office.send(Server.roll.add(id, "Flat 1..{flats}"))
  Block { office, id }
}

// Early in a vote that lasts this long, nothing that the office does moves the closing time.
pub const a_week = 24h * 7

pub fn opened(building: Str = "Alder Court", lasting: Duration = 1h) -> Block {
  drafted(building).open_until(Clock.now() + lasting)
}

// This also returns the first flat's resident.
pub fn ranked(ballots: List<Ballot>, lasting: Duration = 1h) -> (Block, TestClient) {
  opened(lasting: lasting).with_rankings(ballots)
}

pub fn Block.open_until(self, closes_at: Moment) -> Block {
  @office.send(@opening_until(closes_at))
  self
}

// Each ballot is saved by the next flat, where resident1, resident2 and so on live. This also
// returns the first of them.
pub fn Block.with_rankings(self, ballots: List<Ballot>) -> (Block, TestClient) {
  residents = List.filled_by(ballots.size, at => @resident("resident{at + 1}", at + 1))
  for at, ballot in ballots { @rank(residents[at], ballot) }
  (self, residents[0])
}

// From here to `saving`, each helper returns a call, for a test to send when it likes. With this
// one, voting lasts an hour.
pub fn Block.opening(self) -> ExportCall<()> { @opening_until(Clock.now() + 1h) }

pub fn Block.opening_until(self, closes_at: Moment) -> ExportCall<()> {
  Overview { details, schemes, .. } = @overview()
  households = @office.send(Server.roll.list(@id)).map(entry => entry.name)
  Server.polls.open(@id, Seen.of(Terms { details, schemes, households }), closes_at)
}

pub fn Block.closing(self) -> ExportCall<()> {
  Server.closing.close_early(@id, Seen.of(@overview().deed_count))
}

pub fn Block.resetting(self, flat: Int) -> ExportCall<()> {
  Server.roll.reset(@id, Seen.of(@flat(flat)))
}

// This is for a household that hasn't ranked yet.
pub fn Block.saving(self, worst_first: Ballot) -> ExportCall<OwnRanking> {
  Server.rankings.save(@id, Seen<OwnRanking?>.of(none), worst_first)
}

pub fn Block.flat(self, number: Int) -> Entry {
  copy @office.send(Server.roll.list(@id))[number - 1]
}

pub fn Block.address(self) -> Text { "/votes/{@id}" }

pub fn Block.overview(self) -> Overview { @office.send(Server.votes.get(@id)) }

pub fn Block.closes_at(self) -> Moment { (@overview().poll else panic("a draft")).closes_at }

pub fn Block.tally(self) -> Tally? { @office.send(Server.votes.full_outcome(@id))?.tally }

pub fn Block.deeds(self) -> List<Deed> {
  @office.send(Server.votes.deeds(@id)).map(((_, deed)) => deed)
}

// Signs someone up, and has them use a flat's code.
pub fn Block.resident(self, name: Str, flat: Int) -> TestClient {
  person = joined(name)
  _ = person.send(Server.homes.join(@flat(flat).code))
  person
}

pub fn Block.housemate_id(self, resident: TestClient) -> Text {
  copy (resident.send(Server.homes.mine(@id)) else panic("not a resident")).housemates[0].id
}

// Ann and Bo, who both live in flat 1.
pub fn Block.couple(self) -> (TestClient, TestClient) {
  (ann, bo) = (@resident("ann", 1), @resident("bo", 1))
  ann.send(Server.homes.let_in(@id, @housemate_id(ann)))
  (ann, bo)
}

pub fn Block.rank(self, resident: TestClient, worst_first: List<Size>) {
  seen = Seen.of(resident.send(Server.rankings.mine(@id)))
  _ = resident.send(Server.rankings.save(@id, seen, worst_first))
}

pub fn Block.reset(self, flat: Int) { @office.send(@resetting(flat)) }

pub fn Block.disable(self, name: Str) {
  @office.send(Server.people.set_disabled(id_of(@office, name), true))
}

// ## Email about votes

// Ann and Bo live in Flat 1, where Cy is waiting. Di lives in Flat 2, which has ranked. Ed lives in
// Flat 3, and has turned emails off.
pub data Alder { block: Block, ann: TestClient, di: TestClient }

pub fn alder_court() -> Alder {
  move_clock(utc("04-01 09:00") - Clock.now())
  block = drafted().open_until(utc("04-30 18:00"))
  (ann, _) = block.couple()
  (_, di) = (block.resident("cy", 1), block.resident("di", 2))
  block.rank(di, [0, 1, 2])
  block.resident("ed", 3).send(Server.account.set_wants_emails(false))
  Alder { block, ann, di }
}

// Waits until a few seconds after then, so that any mail that was due has gone.
pub fn wait_for_mail_at(when: Str) { wait(utc(when) + 5s - Clock.now(), jumps: 20) }

// Who has been mailed, once for each email.
pub fn mailed(since: Checkpoint) -> List<Text> {
  since.outgoing_calls("MAIL").map(call => call.header("to").replace("@example.com", "")).sorted()
}

// The subject and the text of the one email that they've had.
pub fn only_email(since: Checkpoint, name: Str) -> Text {
  [call] = since.outgoing_calls("MAIL {name}@example.com") else panic("{name} hasn't had just one")
  "{call.header("subject")}\n{call.body.replace("\r\n", "\n").trim()}"
}

// ## The page

// A tab that's in view keeps asking for changes, and days of that are too much for a scene.
pub fn look_away(tab: BrowserTab, time: Duration) {
  tab.hide()
  wait(time)
  tab.show()
  wait(5s)
}

// It's between the bars at the top and the bottom of a phone's screen.
pub fn is_in_view(tab: BrowserTab, target: Str) -> Bool {
  (box, top, bottom) = (
    tab.bounding_box(target),
    tab.bounding_box(css(".shell > header")),
    tab.bounding_box(css(".shell nav")),
  )
  max(0.0, top.y + top.height) <= box.y and box.y + box.height <= bottom.y
}
