// Gets the last ranking that Save was pressed on to the server. One save is sent at a time, and
// each names the ranking that it replaces, so the server can tell a housemate's change from this
// tab's own.
import calls { CallError, Seen }
import ../../src/rankings { OwnRanking }

data Saves {
  // The only ranking that a save may replace. `calls.deciding_on` won't do, since it takes whatever
  // comes with a save's answer for the person's own change, and that may be a housemate's.
  seen: OwnRanking?,
  is_own: Bool = false,  // whether `seen` is one that they've just saved
  waiting: List<Size>? = none,  // the last press, until the server has answered it
  is_in_doubt: Bool = false,  // whether a save may have arrived, or may yet, with no answer to come
  times_pressed: Int = 0,
  times_overtaken: Int = 0,
}

// By the vote's id. A save goes on after its screen has been left, and the next visit has to know.
var all_saves = Map<Text, Saves>()

// `fetched` is the household's ranking, as the page last got it from the server.
pub helper saver(vote_id: Text, fetched: OwnRanking?) {
  live saves = @all_saves.get(vote_id) else Saves { seen: fetched }
  pub live waiting = @saves.waiting
  pub live is_in_doubt = @saves.is_in_doubt
  pub live is_own = @saves.is_own and fetched == @saves.seen

  // They're shown the household's ranking as they arrive, and each time that it stops a save.
  task note_what_is_shown {
    restart on @saves.times_overtaken

    if @waiting is none {
      @all_saves[vote_id] = Saves { ..@saves, seen: fetched, is_own: false }
    }
  }

  // Returns the order that was saved in the end, which a later press may have given. If an earlier
  // press is still waiting, that one's call sends this too, and this returns none at once.
  pub fn save(order: List<Size>) -> List<Size>? {
    @all_saves[vote_id].times_pressed += 1
    if replace(edit @all_saves[vote_id].waiting, order) is not none { return none }
    while @waiting is some(sent) {
      press = @saves.times_pressed

      // allow(unchecked-edit): No refresh changes `seen`.
      kept = await Server.rankings.save(vote_id, Seen.of(@saves.seen), sent) catch failure {
        if is_outage(failure) {
          await sleep(1s)
          continue
        }

        @all_saves[vote_id].give_up(failure)
        fail failure
      }

      @all_saves[vote_id].settle(press, kept)
    }

    @saves.seen?.worst_first
  }
}

// Before it sends a save, Stet makes sure that no earlier one can still arrive. So an answer about
// the ranking ends any doubt.
fn Saves.settle(edit self, press: Int, take kept: OwnRanking) {
  (@seen, @is_own, @is_in_doubt) = (kept, true, false)
  if press == @times_pressed { @waiting = none }
}

fn Saves.give_up(edit self, failure: CallError) {
  @waiting = none
  if failure.kind is :uncertain { @is_in_doubt = true }
  if failure.code == "changed_elsewhere" {
    @is_in_doubt = false
    @times_overtaken += 1
  }
}

// Stet gives up on a save after 30 seconds with no answer, and makes sure that it never arrives.
fn is_outage(failure: CallError) -> Bool {
  failure.kind is :unreachable and (failure.status is none or failure.code == "write_canceled")
}
