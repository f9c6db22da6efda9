// Whether the ranking on screen is saved, and how a press of Save reaches the server. One save is
// sent at a time, and each names the ranking that it replaces, so the server can tell a housemate's
// change from this tab's own.
import calls { CallError, Seen }
import notices
import router
import ../../src/rankings { OwnRanking }

// ## Whether the order on screen is saved

// `Saves.state` says when each applies. Only the last two may be called saved.
pub table SaveState | is_saved: Bool | offers_save: Bool | leaving_question: Str? {
  blank             | false          | false             | none
  changed           | false          | true              | leave_unsaved
  on_its_way        | false          | false             | leave_unanswered
  behind_a_save     | false          | true              | leave_unanswered
  in_doubt          | false          | true              | leave_unanswered
  just_saved        | true           | false             | none
  saved             | true           | false             | none
}

const leave_unsaved = "Your ranking isn't saved. Leave without it?"

const leave_unanswered =
  "The server hasn't answered your last save, which may still count. Leave anyway?"

// `fetched` is the household's ranking, as the page last got it from the server.
fn Saves.state(self, on_screen: [Size], fetched: OwnRanking?) -> SaveState {
  // An earlier press could still replace whatever the server has, so these two come first.
  if @waiting is some(order) {
    return if on_screen == order { :on_its_way } else { :behind_a_save }
  }

  if @is_in_doubt { return :in_doubt }

  ranking = fetched else return if on_screen.is_empty() { :blank } else { :changed }
  if on_screen != ranking.worst_first { return :changed }
  if @is_own and ranking == @seen { :just_saved } else { :saved }
}

// ## Saving it

// What this tab knows of its saves in one vote.
data Saves {
  // The only ranking that a save may replace. `calls.deciding_on` won't do, since it takes whatever
  // comes with a save's answer for the person's own change, and that may be a housemate's.
  seen: OwnRanking?,
  is_own: Bool = false,  // whether `seen` is one that they've just saved
  waiting: List<Size>? = none,  // the last press, until the server has answered it
  is_in_doubt: Bool = false,  // whether a save may have arrived, or may yet, with no answer to come

  // Whether Save has been pressed since the last send, so that its answer isn't the end. Comparing
  // orders won't do, since the same one may be pressed again after a housemate has replaced it.
  is_unsent: Bool = false,

  // How often a housemate's change has stopped a save. Only its going up matters, which restarts
  // `note_what_is_shown`, so that the next save may replace the ranking that they've now been
  // shown.
  times_overtaken: Int = 0,
}

// By the vote's id. A save goes on after its screen has been left, and the next visit has to know.
var all_saves = Map<Text, Saves>()

// The order that's on screen, from worst to best, and what has become of it.
pub helper ranking_draft(vote_id: Text, fetched: OwnRanking?) {
  var edited: List<Size>? = none
  live saves = @all_saves.get(vote_id) else Saves { seen: fetched }
  pub live order = @edited else @saves.waiting else fetched?.worst_first else []
  pub live state = @saves.state(@order, fetched)

  // They're shown the household's ranking as they arrive, and each time that it stops a save.
  task note_what_is_shown {
    restart on @saves.times_overtaken

    if @saves.waiting is none {
      @all_saves[vote_id] = Saves { ..@saves, seen: fetched, is_own: false }
    }
  }

  task guard_leaving {
    restart on @state

    if @state.leaving_question is some(question) { await router.ask_before_leaving(question) }
  }

  pub fn arrange(worst_first: List<Size>) { @edited = worst_first }

  pub fn go_back_to_saved() { @edited = none }

  // If an earlier press is still waiting, that one's call sends this too, and this returns at once.
  pub fn save() {
    dismiss_word_of_change()
    pressed = @order
    @all_saves[vote_id].is_unsent = true
    if replace(edit @all_saves[vote_id].waiting, pressed) is not none { return }
    while @saves.waiting is some(sent) {
      @all_saves[vote_id].is_unsent = false

      // allow(unchecked-edit): No refresh changes `seen`.
      kept = await Server.rankings.save(vote_id, Seen.of(@saves.seen), sent) catch failure {
        if is_outage(failure) {
          await sleep(1s)
          continue
        }

        @all_saves[vote_id].give_up(failure)
        fail failure
      }

      @all_saves[vote_id].settle(kept)
    }

    // They may have gone on to another order, which stays on screen.
    if @edited == @saves.seen?.worst_first { @edited = none }
  }
}

// Before it sends a save, Stet makes sure that no earlier one can still arrive. So an answer about
// the ranking ends any doubt.
fn Saves.settle(edit self, take kept: OwnRanking) {
  (@seen, @is_own, @is_in_doubt) = (kept, true, false)
  if not @is_unsent { @waiting = none }
}

fn Saves.give_up(edit self, failure: CallError) {
  @waiting = none
  if failure.kind is :uncertain { @is_in_doubt = true }
  if is_overtaken(failure) {
    @is_in_doubt = false
    @times_overtaken += 1
  }
}

// Whether a housemate's change stopped the save.
pub fn is_overtaken(failure: CallError) -> Bool { failure.code == "changed_elsewhere" }

// Stet gives up on a save after 30 seconds with no answer, and makes sure that it never arrives.
fn is_outage(failure: CallError) -> Bool {
  failure.kind is :unreachable and (failure.status is none or failure.code == "write_canceled")
}

// Stet leaves that message up if the save that was stopped had been sent again after an outage. Its
// `notices` are such messages, and have nothing to do with a result's notice.
fn dismiss_word_of_change() {
  for message in notices.all {
    if message.kind is :changed_elsewhere { message.choose(:dismiss) }
  }
}
