import calls { Seen }
import server/access_test { Customer }
import server/scenarios { TestClient, anonymous }
import server/two_worlds
import ./account { joined, signed_in }
import ./homes
import ./main { play }
import ./people { invited }
import ./rankings
import ./scenes { opened }

// This fails if a user can see or change what's another's, or use what's only for staff. It finds
// each export by itself. What the app is meant to share is listed here.
test "each route keeps users apart" with scenarios {
  set_time_limit(5m)
  access_test.run(play, set_up_users, [
    :shared("/_calls/account/join"),
    :shared("/_calls/reset/*"),
    :shared_input("POST /_calls/homes/join", "code"),  // Whoever holds a letter may ask to join.
  ])
}

// The test above lets a `:shared` route send anything. This one plays a scene twice, changing only
// a secret, and fails if any route then sends an outsider something different.
test "only staff can tell what a member's email address is" with scenarios {
  set_time_limit(5m)
  two_worlds.run(play, worlds => {
    (admin, (bo, _)) = (signed_in("admin"), invited("bo"))
    _ = worlds.secretly_either(
      owner: admin,
      outsiders: [bo, anonymous()],
      () => admin.post_call(Server.people.invite("Ann", "ann@example.com", :resident)),
      () => admin.post_call(Server.people.invite("Ann", "amy@example.com", :resident)),
    )
  })
}

test "while voting is open, nobody else can tell how a household ranked" with scenarios {
  set_time_limit(5m)
  two_worlds.run(play, worlds => {
    block = opened()
    ann = block.resident("ann", 1)
    (waiting, neighbor) = (block.resident("bo", 1), block.resident("cy", 2))
    unranked = Seen<rankings.OwnRanking?>.of(none)
    _ = worlds.secretly_either(
      owner: ann,
      outsiders: [copy block.office, waiting, copy neighbor, anonymous()],
      () => ann.post_call(Server.rankings.save(block.id, unranked, [0, 1, 2])),
      () => ann.post_call(Server.rankings.save(block.id, unranked, [2, 0, 1])),
    )

    expect block.rank(neighbor, [0]) fails _
  })
}

// List what a lower role may use after `except`, so that a route that's added later is refused too.
const only_for_admins = """
  /_calls/people/* except /_calls/people/list /_calls/people/invite /_calls/people/withdraw
  /_calls/people/set_disabled
  """

// This is called for each of two users, on one server. If the test can't make an export work, it
// prints a line to add here, and a release waits for that.
fn set_up_users(name: Str) -> Customer {
  (user, signed_out, admin) = (joined(name), joined("old-{name}"), signed_in("admin"))
  expect signed_out.post("/_calls/sign_out", "").status() == 204
  ((clerk, _), (leaver, leaver_id)) =
    (invited("clerk-{name}", :manager), invited("left-{name}", :manager))
  move_in(user, name)
  Customer {
    people: [user],
    staff: [copy admin, copy clerk],  // They may see every user's data.
    staff_only: [
      "/_calls/people/*", "/_calls/drafts/*", "/_calls/roll/*", "/_calls/polls/*",
      "/_calls/closing/*",
    ],
    refused: [(signed_out, "/_calls/account/my_name"), (clerk, only_for_admins)],
    leavers: [(leaver, admin.new_call(Server.people.set_disabled(leaver_id, true)))],
  }
}

// Gives the user a household in a building of their own, with people at the door.
fn move_in(user: TestClient, name: Str) {
  block = opened("{name} house")
  _ = user.send(Server.homes.join(block.flat(1).code))
  _ = block.resident("caller-{name}", 1)
  user.send(Server.homes.show_out(block.id, block.housemate_id(user)))
  _ = block.resident("mate-{name}", 1)
  user.send(Server.homes.let_in(block.id, block.housemate_id(user)))
  block.rank(user, [0, 1, 2])

  annex = opened("{name} annex")
  _ = annex.resident("host-{name}", 1)
  _ = user.send(Server.homes.join(annex.flat(1).code))
}
