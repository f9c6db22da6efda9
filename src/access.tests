import calls { Edit, Seen }
import server/access_test { Customer }
import server/scenarios { Reply, TestClient, anonymous, checkpoint, wait }
import server/two_worlds
import ./drafts
import ./homes
import ./main { play }
import ./people
import ./reset
import ./roles { Role }
import ./roll
import ./scenes { Block, a_week, design, drafted, invited, joined, mailed_code, opened, signed_in }

// This fails if a user can see or change what's another's, or use what's only for the office. It
// finds each export by itself, and the list has those that are meant for everyone.
test "each route keeps users apart" with scenarios {
  set_time_limit(5m)
  access_test.run(play, set_up_users, [
    :shared("/_calls/account/join"),
    :shared("/_calls/reset/*"),
    :shared_input("POST /_calls/homes/join", "code"),  // Whoever holds a letter may ask to join.
  ])
}

// The test above lets a `:shared` route send anything. This one plays a scene twice, changing only
// a secret, and fails if any route then sends an outsider something different.
test "only staff can tell what a member's email address is" with scenarios {
  set_time_limit(5m)
  two_worlds.run(play, worlds => {
    (admin, (bo, _)) = (signed_in("admin"), invited("bo"))
    _ = worlds.secretly_either(
      owner: admin,
      outsiders: [bo, anonymous()],
      () => admin.post_call(Server.people.invite("Ann", "ann@example.com", :resident)),
      () => admin.post_call(Server.people.invite("Ann", "amy@example.com", :resident)),
    )

    try_writes([copy bo, anonymous()])
  })
}

test "while voting is open, nobody else can tell how a household ranked" with scenarios {
  set_time_limit(5m)
  two_worlds.run(play, worlds => {
    block = opened()
    ann = block.resident("ann", 1)
    (waiting, neighbor) = (block.resident("bo", 1), block.resident("cy", 2))
    outsiders = [copy block.office, waiting, copy neighbor, anonymous()]
    _ = worlds.secretly_either(
      owner: ann,
      outsiders: outsiders,
      () => ann.post_call(block.saving([0, 1, 2])),
      () => ann.post_call(block.saving([2, 0, 1])),
    )

    expect block.rank(neighbor, [0]) fails _
    try_writes(outsiders)
  })
}

test "the result doesn't tell which household gave which ranking" with scenarios {
  set_time_limit(5m)
  two_worlds.run(play, worlds => {
    block = opened()
    (ann, bo, cy) = (block.resident("ann", 1), block.resident("bo", 2), block.resident("cy", 3))
    block.rank(cy, [0, 1, 2])  // With fewer than three, there would be no timeline to tell from.
    outsiders = [copy block.office, cy]
    _ = worlds.secretly_either(
      owner: ann,
      outsiders: outsiders,
      () => rank_both(block, ann, bo),
      () => rank_both(block, bo, ann),
    )

    block.office.send(block.closing())
    try_writes(outsiders)
  })
}

// Chalk wins in both worlds.
test "with one or two rankings, nobody else can tell more than the winner" with scenarios {
  set_time_limit(10m)
  has_second = each(false, true)
  two_worlds.run(play, worlds => {
    block = opened()
    (ann, bo, cy) = (block.resident("ann", 1), block.resident("bo", 2), block.resident("cy", 3))
    if has_second { block.rank(bo, [0, 1, 2]) }
    outsiders = [copy block.office, bo, cy]
    _ = worlds.secretly_either(
      owner: ann,
      outsiders: outsiders,
      () => ann.post_call(block.saving([0, 1, 2])),
      () => ann.post_call(block.saving([1, 0, 2])),
    )

    wait(61m)
    expect block.overview().winner == 2
    try_writes(outsiders)
  })
}

// Unlike the proof in privacy.stet, this finds a new query by itself. It leaves out joining, since
// it would send the right code, which is meant to work.
test "only the office can tell what a household's code is" with scenarios {
  set_time_limit(5m)
  two_worlds.run(play, except: ["POST /_calls/homes/join"], worlds => {
    (block, ann, waiting) = (drafted(), joined("ann"), joined("waiting"))
    outsiders = [copy ann, copy waiting, anonymous()]

    // Both worlds draw the same two codes, so the lodge gets a different one in each.
    _ = worlds.secretly_either(
      owner: block.office,
      outsiders: outsiders,
      () => block.office.post_call(Server.roll.add(block.id, "Lodge\nShed")),
      () => block.office.post_call(Server.roll.add(block.id, "Shed\nLodge")),
    )

    shed = block.flat(if block.flat(5).name == "Shed" { 5 } else { 6 })
    block.office.send(Server.roll.remove(block.id, shed.id))
    block.office.send(block.opening())
    for person in [ann, waiting] { _ = person.send(Server.homes.join(block.flat(1).code)) }
    try_writes(outsiders)
  })
}

fn rank_both(block: Block, first: TestClient, second: TestClient) -> Reply {
  _ = first.send(block.saving([0, 1, 2]))
  second.post_call(block.saving([2, 0, 1]))
}

// Has each outsider send the writes whose arguments two_worlds can't make up, in other buildings.
fn try_writes(outsiders: [TestClient]) {
  (draft, block, other) = (drafted("Birch Row"), opened("Cedar Hall"), opened("Dove Yard"))
  for flat in 1..=2 { block.rank(block.resident("cedar{flat}", flat), [0, 1, 2]) }
  (schemes, code) = (draft.overview().schemes, block.flat(3).code)
  since = checkpoint()
  anonymous().send(Server.reset.send_link("cedar1@example.com"))
  link = mailed_code("cedar1", since)

  for outsider in outsiders {
    _ = outsider.post_call(Server.homes.join(code))
    _ = outsider.post_call(block.saving([0, 1, 2]))
    _ = outsider.post_call(Server.reset.set_password(link, "another-password"))
  }

  for outsider in outsiders {
    renaming = Edit.of(schemes[1].design, design("Fern"))
    _ = outsider.post_call(Server.drafts.add_scheme(draft.id, design("Plum")))
    _ = outsider.post_call(Server.drafts.change_scheme(draft.id, schemes[1].id, renaming))
    _ = outsider.post_call(Server.drafts.remove_scheme(draft.id, Seen.of(schemes[0])))
    _ = outsider.post_call(draft.opening())
    _ = outsider.post_call(other.resetting(4))
    _ = outsider.post_call(block.closing())
  }
}

// This lists what a manager may use, so that a route that's added later has to refuse them too.
const only_for_admins = """
  /_calls/people/* except /_calls/people/list /_calls/people/invite /_calls/people/withdraw
  /_calls/people/set_disabled /_calls/people/voting_in
  """

// This is called for each of two users, on one server. If the test can't make an export work, it
// prints a line to add here, and a release waits for that.
fn set_up_users(name: Str) -> Customer {
  (user, signed_out, admin) = (joined(name), joined("old-{name}"), signed_in("admin"))
  expect signed_out.post("/_calls/sign_out", "").status() == 204
  ((clerk, _), (leaver, leaver_id)) =
    (invited("clerk-{name}", :manager), invited("left-{name}", :manager))
  (_, spare_id) = invited("spare-{name}")
  for role in [Role.admin, :manager] { admin.send(Server.people.set_role(spare_id, role)) }
  move_in(user, name)
  Customer {
    people: [user],
    staff: [copy admin, copy clerk],  // They may see every user's data.
    staff_only: [
      "/_calls/people/*", "/_calls/drafts/*", "/_calls/roll/*", "/_calls/polls/*",
      "/_calls/closing/*", "/_calls/letters/*",
    ],
    refused: [(signed_out, "/_calls/account/my_name"), (clerk, only_for_admins)],
    leavers: [(leaver, admin.new_call(Server.people.set_disabled(leaver_id, true)))],
  }
}

// Gives the user a household in a building of their own, with people at the door, and one in a vote
// that has closed.
fn move_in(user: TestClient, name: Str) {
  block = opened("{name} house", lasting: a_week * 4)
  _ = user.send(Server.homes.join(block.flat(1).code))
  _ = block.resident("caller-{name}", 1)
  user.send(Server.homes.show_out(block.id, block.housemate_id(user)))
  _ = block.resident("mate-{name}", 1)
  user.send(Server.homes.let_in(block.id, block.housemate_id(user)))
  block.rank(user, [0, 1, 2])
  block.office.send(Server.roll.add(block.id, "{name} lodge"))

  old_block = opened("{name} yard", lasting: a_week)
  _ = user.send(Server.homes.join(old_block.flat(1).code))
  old_block.rank(user, [2, 1, 0])
  old_block.rank(old_block.resident("neighbor-{name}", 2), [2, 0, 1])
  old_block.office.send(Server.roll.add(old_block.id, "{name} shed"))
  old_block.rank(old_block.resident("friend-{name}", 3), [2, 0, 1])
  wait(73h)
  old_block.office.send(old_block.closing())

  annex = opened("{name} annex", lasting: a_week * 4)
  _ = annex.resident("host-{name}", 1)
  _ = user.send(Server.homes.join(annex.flat(1).code))
}
