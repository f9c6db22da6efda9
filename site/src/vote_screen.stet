// One vote.
import ../../src/votes
import ./details_forms { EditDetailsDialog }
import ./layout { Shell }
import ./scheme_editor { SchemeEditor }

view VoteScreen(id: Text) at "/votes/{id}" in Shell {
  live vote = await Server.votes.get(id)
  var is_editing = false

  <title>{@vote.details.building}</title>
  <header>
    <hgroup><h1>{@vote.details.building}</h1><p>{@vote.details.message}</p></hgroup>
    <button on.click={@is_editing = true}>"Edit details"</button>
  </header>
  <SchemeEditor vote={@vote}/>
  if @is_editing {
    <EditDetailsDialog key={@vote.id} vote={@vote} on.close={@is_editing = false}/>
  }
}
