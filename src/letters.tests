import server/scenarios { anonymous, kill, start, wait }
import ./account { signed_in }
import ./main { play }
import ./scenes { drafted, ranked }

with scenarios

test "only the office gets letters, and getting them changes nothing" {
  play(() => {
    (block, ann) = ranked([[0, 1, 2]])
    before = block.overview()
    expect block.office.send(Server.letters.list(block.id)).map(it => (it.household, it.code))
      == [1, 2, 3, 4].map(flat => (Text("Flat {flat}"), block.flat(flat).code))
    expect block.overview() == before and block.deeds() == []

    expect ann.send(Server.letters.list(block.id)) fails e and e.kind is :forbidden
    expect anonymous().send(Server.letters.list(block.id)) fails e and e.kind is :signed_out
  })
}

test "a draft and a closed vote have no letters" {
  play(() => {
    block = drafted()
    asking = Server.letters.list(block.id)
    expect block.office.send(asking) fails e and e.message == "Voting hasn't opened yet."
    block.office.send(block.opening())
    wait(61m)
    expect block.office.send(asking) fails e and e.message == "Voting has already closed."
  })
}

test "a letter's link leads to the site's public address" {
  play(() => {
    kill()
    start(["SITE_URL=https://flats.example{each("", "/")}"])
    expect signed_in("admin").send(Server.letters.join_page()) == "https://flats.example/join"
  })
}
