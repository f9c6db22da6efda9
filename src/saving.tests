// What becomes of a press of Save while the server is out of reach, and what the page says of it.
import test_tabs { BrowserTab, css }
import server/scenarios { TestClient, kill, start, wait }
import ./account { signed_in }
import ./main { play }
import ./rankings
import ./scenes { Block, drafted_by, look_away }

with scenarios, test_tabs

const schemes: [Str] = ["Chalk", "Moss", "Brick"]
const chalk: Size = 0
const moss: Size = 1
const brick: Size = 2

// Ann has the vote open on her phone. Bo lives with her.
data Flat { block: Block, bo: TestClient, tab: BrowserTab }

fn flat_with(ranking: [Size]) -> Flat {
  block = drafted_by(signed_in("admin"), "Alder Court", schemes: schemes)
  block.office.send(block.opening())
  (ann, bo) = block.couple()
  if not ranking.is_empty() { block.rank(ann, ranking) }
  tab = ann.open_tab(block.address())
  tab.resize(390, 800)
  Flat { block, bo, tab }
}

fn Flat.arrange(self, worst_first: [Size]) {
  if @tab.is_visible("Start over") { @tab.click("Start over") }
  @tab.click("This is the worst: {schemes[worst_first[0]]}")
  @tab.click("Next worst: {schemes[worst_first[1]]}")
}

fn Flat.save(self, worst_first: [Size]) {
  @arrange(worst_first)
  @tab.click("Save ranking")
  wait(1s)
}

fn Flat.on_screen(self) -> List<Size> {
  @tab.texts(css(".placed")).map(name => schemes.find(name) else never)
}

fn Flat.on_server(self) -> List<Size> {
  @bo.send(Server.rankings.mine(@block.id))?.worst_first else []
}

fn Flat.says_saved(self) -> Bool {
  ["Your ranking is saved.", "Saved. You can change it until closing."].any(words => {
    @tab.is_visible(words)
  })
}

fn Flat.says_overtaken(self) -> Bool { @tab.screen().contains("this has changed since you") }

// The page's own retries end after 30 seconds, so an outage is tried on both sides of that.
test "of three saves while the server is down, the last is the one that's counted" {
  play(() => {
    flat = flat_with([])
    kill()
    flat.save([chalk, moss, brick])
    flat.save([moss, chalk, brick])
    flat.save([brick, moss, chalk])
    wait(each(1s, 2m))
    start([])
    wait(30s)
    expect flat.on_server() == [brick, moss, chalk] and flat.on_screen() == [brick, moss, chalk]
    expect flat.says_saved() and not flat.says_overtaken()

    look_away(flat.tab, 1h)
    expect flat.block.overview().ranked_count == 1 and flat.block.overview().winner == chalk
  })
}

test "saves that waited don't replace a housemate's until it has been shown" {
  play(() => {
    flat = flat_with([brick, moss, chalk])
    flat.tab.set_network(:offline)
    flat.save([chalk, moss, brick])
    flat.save([moss, chalk, brick])
    flat.block.rank(flat.bo, [brick, chalk, moss])
    wait(each(1s, 2m))
    flat.tab.set_network(:ok)
    wait(30s)
    expect flat.on_server() == [brick, chalk, moss]
    expect flat.says_overtaken() and not flat.says_saved()
    expect flat.tab.is_visible("That goes, from worst to best: Brick, Chalk, Moss.")

    flat.tab.click("Save ranking")
    expect flat.on_server() == [moss, chalk, brick] and flat.says_saved()
  })
}
