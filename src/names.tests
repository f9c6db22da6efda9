import calls { Edit }
import random
import server/scenarios
import ./drafts
import ./main { play }
import ./roll
import ./scenes { design, drafted }

// Spells a name in another way that a reader would take for the same.
fn disguised(name: Str, edit rng: random.Rng) -> Text {
  spaces = [" ", "  ", "\t", "\u{a0}", "\u{2009}", "\u{202f}", "\u{3000}", " \u{200b} "]
  unseen = ["", "", "", "\u{200b}", "\u{ad}", "\u{200e}", "\u{2060}", "\u{feff}", "\u{fe0f}"]
  var spelling = ""
  for letter in name.chars {
    spelling.add(unseen[rng.below(unseen.size)])
    spelling.add(if letter == ' ' { spaces[rng.below(spaces.size)] } else { "{letter}" })
  }

  spelling.add(if rng.below(2) == 0 { "" } else { spaces[rng.below(spaces.size)] })
  if rng.below(2) == 0 { spelling } else { spelling.upper_ascii() }
}

test "no two households or schemes of a vote look the same" (seed: u64) with scenarios {
  var rng = random.new(seed)
  (first, second) = (disguised("Top 1 2", edit rng), disguised("Top 1 2", edit rng))
  other = disguised("Top 12", edit rng)
  play(() => {
    block = drafted()
    (office, id, moss) = (block.office, block.id, copy block.overview().schemes[1].design)
    expect office.send(Server.roll.add(id, "{first}\n{second}")) fails e
      and e.message.ends_with("would be on the list twice.")
    office.send(Server.roll.add(id, "{first}\n{other}"))
    expect office.send(Server.roll.add(id, second)) fails e
      and e.message.ends_with("would be on the list twice.")

    for name in [first, other] { office.send(Server.drafts.add_scheme(id, design(name))) }
    (moss_id, renaming) = (copy block.overview().schemes[1].id, Edit.of(moss, design(second)))
    for reply in [
      office.post_call(Server.drafts.add_scheme(id, design(second))),
      office.post_call(Server.drafts.change_scheme(id, moss_id, renaming)),
    ] {
      expect reply.contains("Another scheme already has that name.")
    }
  })
}
