// The office's letters to a vote's households, ready to print.
import router
import ../../src/letters { Letter }
import ../../src/votes { Overview }
import ./facade { Swatches }
import ./paper { Desk, PrintBar, Sheet }

type Recipients = all | unranked | picked

// The households that were picked follow the #, since a thousand of their ids would be too long an
// address for the server.
pub fn address_for(vote_id: Str, picked_ids: [Text]) -> Href {
  "/votes/{vote_id}/letters?to=picked#{picked_ids.join(".")}"
}

view LettersScreen(id: Text, to: Recipients = :all) at "/votes/{id}/letters" in Desk {
  live everyone = await Server.letters.list(id)
  live vote = await Server.votes.get(id)
  live join_page = await Server.letters.join_page()
  live picked_ids = Set.of(router.fragment().split('.').list().map(it => Text(it)))
  live wanted = @everyone.filter(letter => match to {
    :all => true
    :unranked => not letter.has_ranked
    :picked => @picked_ids.has(letter.id)
  })

  <title>"Letters for {@vote.details.building}"</title>
  <PrintBar
    title={@wanted.size.with_noun("letter", "letters")}
    back="/votes/{id}?section=households"
    is_empty={@wanted.is_empty()}
  />
  if @everyone.is_empty() {
    <p class="empty">"There are only letters while voting is open."</p>
  } else if @wanted.is_empty() and to is :unranked {
    <p class="empty">"Every household has ranked."</p>
  }
  if @vote.poll is some(poll) {
    closing_time = paper.written(poll.closes_at)
    for letter in @wanted {
      <LetterSheet letter={letter} vote={@vote} closing_time={closing_time} join_page={@join_page}/>
    }
  }
}

view LetterSheet(letter: Letter, vote: Overview, closing_time: Str, join_page: Str) {
  message = vote.details.message.trim()

  <Sheet>
    <hgroup>
      <h2>{vote.details.building}</h2>
      <p class="household">"To the people of " <strong>{letter.household}</strong></p>
    </hgroup>
    if not message.is_empty() {
      <p
        class="office-message"
        class.long={message.char_count() > 300}
        class.run-on={is_too_tall(message)}
      >
        {message}
      </p>
    }
    <h3>"Your building will be repainted in one of these schemes"</h3>
    <ul class="schemes" class.few={vote.schemes.size <= 6}>
      for scheme in vote.schemes {
        <li><strong>{scheme.design.name}</strong><Swatches paints={scheme.design.paints}/></li>
      }
    </ul>
    <section class="taking-part">
      <h3>"How to take part"</h3>
      <ol>
        <li>"Open this link: " <code class="join-link">"{join_page}#{letter.code}"</code></li>
        <li>"Create an account or sign in, and join your household."</li>
        <li>"Rank the schemes from worst to best. Only your household can see its ranking."</li>
      </ol>
      <p class="closing">"Voting closes on " <strong>{closing_time}</strong> "."</p>
      <p>"Your household's code is " <code class="code">{letter.code}</code></p>
      <p>"Anyone you live with can use this letter too. Keep it from everyone else."</p>
    </section>
  </Sheet>
}

// A message may be nearly all line breaks. A line of the sheet holds 50 of the widest letters.
fn is_too_tall(message: Str) -> Bool {
  message.lines().sum(line => max(1, line.char_count().ceil_div(50))) > 16
}
