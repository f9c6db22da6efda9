import tasks
import server/scenarios { anonymous, kill, start, wait }
import ./account { joined }
import ./main { play }
import ./scenes { opened }

with scenarios

test "a household has one ranking, which its residents share and can replace" {
  play(() => {
    block = opened()
    (ann, bo) = block.couple()
    block.rank(ann, [0, 1, 2])
    block.rank(bo, [2, 0, 1])
    kill()
    start([])
    saved = ann.send(Server.rankings.mine(block.id)) else never
    expect saved.worst_first == [2, 0, 1] and saved.saved_by == "bo"
    expect block.overview().ranked_count == 1
  })
}

test "of two housemates who save at once, one is told about the other" {
  play(() => {
    block = opened()
    (ann, bo) = block.couple()
    savers = [ann, bo]
    saving = Server.rankings.save(block.id, Seen<OwnRanking?>.of(none), [0, 1, 2])
    replies = tasks.map_index(2, at => savers[at].post_call(saving))
    expect replies.count(reply => reply.status() == 200) == 1
    expect replies.count(reply => reply.contains("changed_elsewhere")) == 1
  })
}

test "nobody outside the household reads or saves its ranking" {
  play(() => {
    block = opened()
    block.rank(block.resident("ann", 1), [0, 1, 2])
    for outsider in [copy block.office, joined("stranger"), block.resident("waiting", 1)] {
      expect outsider.send(Server.rankings.mine(block.id)) is none
      expect block.rank(outsider, [2, 1, 0]) fails e and e.kind is :not_found
    }

    expect block.resident("neighbor", 2).send(Server.rankings.mine(block.id)) is none
    expect anonymous().send(Server.rankings.mine(block.id)) fails e and e.kind is :signed_out
  })
}

test "a ranking is refused if it skips or repeats a scheme, or comes too late" {
  play(() => {
    block = opened()
    ann = block.resident("ann", 1)
    mistakes: List<List<Size>> = [[], [0, 1], [0, 0, 1], [0, 1, 3], [0, 1, 2, 2]]
    for order in mistakes {
      expect block.rank(ann, order) fails e and e.message.contains("every scheme exactly once")
    }

    wait(1h)
    expect block.rank(ann, [0, 1, 2]) fails e and e.message.contains("Voting has closed")
    expect block.overview().ranked_count == 0
  })
}
