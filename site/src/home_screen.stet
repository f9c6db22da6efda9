// The first screen, which lists the votes that this person may see.
import ../../src/account
import ../../src/votes
import ./details_forms { NewVoteDialog }
import ./layout { Shell }

view HomeScreen() at "/" in Shell {
  live all_votes = await Server.votes.list()
  live is_office = await Server.account.is_staff()
  var is_creating = false

  <header>
    <h1>"Votes"</h1>
    if @is_office {
      <button class="primary" on.click={@is_creating = true}>"New vote"</button>
    }
  </header>
  for vote in @all_votes {
    <h2><a href="/votes/{vote.id}">{vote.details.building}</a></h2>
  }
  if @is_creating { <NewVoteDialog on.close={@is_creating = false}/> }
}
