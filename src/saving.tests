// What becomes of a press of Save while the server is out of reach, and what the page says of it.
import random
import test_tabs { BrowserTab, css }
import server/scenarios { TestClient, becomes_true, kill, start, wait }
import ./main { play }
import ./rankings
import ./scenes {
  Block, brick, chalk, is_in_view, look_away, moss, opened, scheme_names, signed_in,
}

with scenarios, test_tabs

// Ann has the vote open on her phone. Bo lives with her.
data Flat { block: Block, bo: TestClient, tab: BrowserTab }

fn flat_with(ranking: [Size]) -> Flat {
  block = opened()
  (ann, bo) = block.couple()
  if not ranking.is_empty() { block.rank(ann, ranking) }
  tab = ann.open_tab(block.address())
  tab.resize(390, 800)
  Flat { block, bo, tab }
}

fn Flat.arrange(self, worst_first: [Size]) {
  if @tab.is_visible("Start over") { @tab.click("Start over") }
  @tab.click("This is the worst: {scheme_names[worst_first[0]]}")
  @tab.click("Next worst: {scheme_names[worst_first[1]]}")
}

fn Flat.save(self, worst_first: [Size]) {
  @arrange(worst_first)
  @tab.click("Save ranking")
  wait(1s)
}

fn Flat.on_screen(self) -> List<Size> {
  @tab.texts(css(".placed")).map(name => scheme_names.find(name) else never)
}

fn Flat.on_server(self) -> List<Size> {
  @bo.send(Server.rankings.mine(@block.id))?.worst_first else []
}

fn Flat.says_saved(self) -> Bool {
  ["Your ranking is saved.", "Saved. You can change it until closing."].any(words => {
    @tab.is_visible(words)
  })
}

fn Flat.says_overtaken(self) -> Bool { @tab.screen().contains("this has changed since you") }

// The page's own retries end after 30 seconds, so an outage is tried on both sides of that.
test "of three saves while the server is down, the last is the one that's counted" {
  play(() => {
    flat = flat_with([])
    kill()
    flat.save([chalk, moss, brick])
    flat.save([moss, chalk, brick])
    flat.save([brick, moss, chalk])
    wait(each(1s, 2m))
    start([])
    wait(30s)
    expect flat.on_server() == [brick, moss, chalk] and flat.on_screen() == [brick, moss, chalk]
    expect flat.says_saved() and not flat.says_overtaken()

    look_away(flat.tab, 1h)
    expect flat.block.overview().ranked_count == 1 and flat.block.overview().winner == chalk
  })
}

test "saves that waited don't replace a housemate's until it has been shown" {
  play(() => {
    flat = flat_with([brick, moss, chalk])
    flat.tab.set_network(:offline)
    flat.save([chalk, moss, brick])
    flat.save([moss, chalk, brick])
    flat.block.rank(flat.bo, [brick, chalk, moss])
    wait(each(1s, 2m))
    flat.tab.set_network(:ok)
    wait(30s)
    expect flat.on_server() == [brick, chalk, moss]
    expect flat.says_overtaken() and not flat.says_saved()
    expect flat.tab.is_visible("That goes, from worst to best: Brick, Chalk, Moss.")

    flat.tab.click("Save ranking")
    expect flat.on_server() == [moss, chalk, brick] and flat.says_saved()
    expect not flat.tab.screen().contains("go through") and not flat.says_overtaken()
  })
}

test "a press isn't taken as done because an earlier one had the same order" {
  play(() => {
    flat = flat_with([])
    flat.tab.set_network(:lost_reply(3))
    flat.save([brick, moss, chalk])
    flat.block.rank(flat.bo, [moss, chalk, brick])
    flat.save([chalk, moss, brick])
    flat.save([brick, moss, chalk])
    wait(30s)
    expect flat.on_server() == [moss, chalk, brick] and flat.on_screen() == [brick, moss, chalk]
    expect flat.says_overtaken() and not flat.says_saved()
  })
}

// A test's tab says no when it's asked.
fn Flat.asks_before_leaving(self) -> Bool {
  @tab.click("Votes")
  @tab.address() == @block.address()
}

test "while a save waits, it can't be taken back, nothing is called saved, and leaving asks" {
  play(() => {
    flat = flat_with([brick, moss, chalk])
    kill()
    flat.save([chalk, moss, brick])
    if flat.tab.is_visible("Go back to that") { flat.tab.click("Go back to that") }
    expect not flat.says_saved() and flat.asks_before_leaving()
    expect flat.tab.has_text(css(".prompt"), "Your save is on its way, and can't be taken back.")

    flat.arrange([brick, moss, chalk])
    expect not flat.says_saved() and not flat.tab.screen().contains("Last saved")
    expect flat.asks_before_leaving()

    saves_the_old_order = each(false, true)
    if saves_the_old_order { flat.tab.click("Save ranking") }
    start([])
    wait(30s)
    expect flat.on_server()
      == if saves_the_old_order { [brick, moss, chalk] } else { [chalk, moss, brick] }
    expect flat.says_saved() == saves_the_old_order
  })
}

test "an order that Save wasn't pressed on stays on screen, and isn't called saved" {
  play(() => {
    flat = flat_with([])
    kill()
    flat.save([chalk, moss, brick])
    flat.arrange([brick, moss, chalk])
    wait(each(1s, 2m))
    start([])
    expect not becomes_true(30s, () => flat.says_saved())
    expect flat.on_server() == [chalk, moss, brick] and flat.on_screen() == [brick, moss, chalk]
    expect flat.asks_before_leaving()
  })
}

test "word that a ranking is saved goes as soon as the ranking is changed" {
  play(() => {
    flat = flat_with([])
    flat.save([chalk, moss, brick])
    expect flat.tab.is_visible("Your ranking is saved.")
    flat.arrange([brick, moss, chalk])
    expect not flat.says_saved()
  })
}

test "after a save that gets no answer, nothing is called saved until another does" {
  play(() => {
    flat = flat_with([brick, moss, chalk])
    flat.tab.set_network(:lost_request(1000))
    flat.save([chalk, moss, brick])
    wait(1m)
    flat.arrange([brick, moss, chalk])
    expect flat.tab.is_visible("Your save got no answer. Save again to be sure.")
    expect not flat.says_saved() and flat.asks_before_leaving()

    flat.tab.set_network(:ok)
    flat.tab.click("Save ranking")
    expect flat.on_server() == [brick, moss, chalk] and flat.says_saved()
  })
}

test "the page shows what was saved, even if the server stops as soon as it has answered" {
  play(() => {
    flat = flat_with([brick, moss, chalk])
    flat.tab.set_network(:offline)
    flat.save([chalk, moss, brick])
    flat.tab.hide()  // so that it stops following changes
    flat.tab.set_network(:ok)
    expect becomes_true(10s, () => flat.on_server() == [chalk, moss, brick])
    kill()
    wait(20s)
    expect flat.on_screen() == [chalk, moss, brick] and flat.says_saved()
  })
}

test "someone who leaves while saves wait, and comes back, has the last one" {
  play(() => {
    flat = flat_with([brick, moss, chalk])
    flat.tab.set_network(:offline)
    flat.save([chalk, moss, brick])
    flat.save([moss, chalk, brick])
    flat.tab.set_allowed(:dialogs, true)
    flat.tab.click("Votes")
    flat.tab.set_network(:lost_request(3), only: "[{moss},{chalk},{brick}]")
    expect becomes_true(20s, () => flat.tab.is_visible("Join my household"))
    flat.tab.click("Alder Court")
    expect not becomes_true(
      30s,
      () => flat.says_saved() and flat.on_screen() != [moss, chalk, brick],
    )
    expect flat.on_server() == [moss, chalk, brick] and flat.says_saved()

    flat.save([brick, chalk, moss])
    expect flat.on_server() == [brick, chalk, moss] and not flat.says_overtaken()
  })
}

test "a save that waited through a reset is dropped, and doesn't hold up the next" {
  play(() => {
    flat = flat_with([brick, moss, chalk])
    (block, tab) = (flat.block, flat.tab)
    tab.set_network(:offline)
    flat.save([chalk, moss, brick])
    block.reset(1)
    wait(each(1s, 2m))
    tab.set_network(:ok)
    wait(30s)
    expect block.flat(1).progress is :not_joined and not flat.says_saved()

    tab.click("Go to your votes")
    tab.type("The code on your letter", block.flat(1).code)
    tab.click("Join my household")
    wait(5s)
    expect tab.address() == block.address() and block.flat(1).progress is :joined
    expect flat.on_screen() == [] and not flat.says_saved()

    flat.save([moss, brick, chalk])
    expect signed_in("ann").send(Server.rankings.mine(block.id))?.worst_first
      == [moss, brick, chalk]
    expect flat.says_saved()
  })
}

test "on a phone, a save that waits is in view, and so is its refusal once voting has closed" {
  set_time_limit(2m)
  play(() => {
    flat = flat_with([brick, moss, chalk])
    wait(59m)
    flat.tab.set_network(:offline)
    flat.save([chalk, moss, brick])
    expect is_in_view(flat.tab, css(".save-state p"))
    flat.save([moss, chalk, brick])
    wait(70s)
    flat.tab.set_network(:ok)
    wait(20s)
    refusal = flat.tab.bounding_box(css("[role=alert]", showing: "this ranking wasn't saved"))
    expect 0.0 <= refusal.y and refusal.y + refusal.height <= 800.0
    expect flat.tab.texts(css(".own-ranking li")) == ["Brick", "Moss", "Chalk"]
    expect flat.block.overview().winner == chalk
  })
}

// ## Any presses, through any outages

type Trouble = no_signal | server_down | lost_replies | late_request | late_reply

type Step =
  | save(List<Size>)
  | arrange(List<Size>)
  | go_back
  | housemate_saves(List<Size>)
  | trouble(Trouble)
  | recover
  | pause(Duration)

// Orders are often drawn twice, so that someone goes back to one that's saved or on its way.
fn draw_step(edit rng: random.Rng) -> Step {
  var order: List<Size> = [chalk, moss, brick]
  order.swap(0, rng.below(3))
  match rng.below(22) {
    0..=6 => :save(order)
    7..=9 => :arrange(order)
    10 | 11 => :housemate_saves(order)
    12..=15 => :trouble(Trouble.all[rng.below(Trouble.all.size)])
    16 => :recover
    17 | 18 => :pause(3s)
    19 => :pause(40s)
    else => :go_back
  }
}

// What someone who watched Ann, Bo and Ann's screen would know.
data Onlooker {
  flat: Flat,
  is_down: Bool = false,
  has_bo_saved: Bool = false,
  unseen: List<Size>? = none,    // Bo's ranking, until Ann has been stopped and shown it
  owed: List<Size>? = none,      // Ann's last press, unless Bo has saved since or she was stopped
  promised: List<Size>? = none,  // what the page has called saved, until Ann's next press
}

fn Onlooker.watch(edit self, step: Step) {
  tab = copy @flat.tab
  match step {
    :save(order) => {
      @flat.arrange(order)
      if tab.is_enabled("Save ranking") {
        tab.click("Save ranking")
        (@owed, @promised) = (order, none)
      } else {
        @owed = if @unseen is none { order } else { none }
      }

      wait(600ms)
    }
    :arrange(order) => @flat.arrange(order)
    :go_back => if tab.is_visible("Go back to that") { tab.click("Go back to that") }
    :housemate_saves(order) => if not @is_down {
      @flat.block.rank(@flat.bo, order)
      (@has_bo_saved, @unseen, @owed) = (true, order, none)
    }
    :trouble(:no_signal) => tab.set_network(:offline, optional: true)
    :trouble(:lost_replies) => tab.set_network(:lost_reply(2), optional: true)
    :trouble(:late_request) => tab.set_network(:late_request(5s), optional: true)
    :trouble(:late_reply) => tab.set_network(:late_reply(5s), optional: true)
    :trouble(:server_down) => if not replace(edit @is_down, true) { kill() }
    :recover => {
      if replace(edit @is_down, false) { start([]) }
      tab.set_network(:ok)
    }
    :pause(time) => wait(time)
  }

  if not @is_down and @unseen is some(order) { expect @flat.on_server() == order }
  if @flat.says_overtaken() {
    expect @has_bo_saved
    (@unseen, @owed) = (none, none)
  }

  if @flat.says_saved() {
    @promised = @flat.on_screen()
  } else if not @flat.on_screen().is_empty() {
    expect @flat.asks_before_leaving()
  }

  // Only Bo may have replaced it, which the page can't know at once.
  if not @is_down and @promised is some(order) {
    saved = @flat.bo.send(Server.rankings.mine(@flat.block.id))
    expect saved?.worst_first == order or saved?.saved_by == "bo"
  }
}

test "the last press counts, what's called saved is and stays so, and no housemate's is lost" (
  seed: u64,
) {
  set_time_limit(2m)
  var rng = random.new(seed)
  steps = List.filled_by(12, _ => draw_step(edit rng)) + [Step.recover, :pause(40s)]
  play(() => {
    var onlooker = Onlooker {
      flat: flat_with(if seed % 2 == 0 { [] } else { [brick, moss, chalk] }),
    }

    for step in steps { onlooker.watch(step) }
    if onlooker.owed is some(order) { expect onlooker.flat.on_server() == order }
  })
}
