// One vote.
import widgets/tabs
import ../../src/votes
import ./details_forms { EditDetailsDialog }
import ./layout { Shell }
import ./roll_table { RollTable }
import ./scheme_editor { SchemeEditor }

table Section | label: Str {
  schemes     | "Schemes"
  households  | "Households"
}

view VoteScreen(id: Text, edit section: Section = :schemes) at "/votes/{id}" in Shell {
  live vote = await Server.votes.get(id)
  var is_editing = false

  <title>{@vote.details.building}</title>
  <header>
    <hgroup><h1>{@vote.details.building}</h1><p>{@vote.details.message}</p></hgroup>
    <button on.click={@is_editing = true}>"Edit details"</button>
  </header>
  <tabs.Tabs
    id="sections"
    aria-label="Sections"
    items={Section.all}
    selected={@section}
    on.select={@section = value}
  >
    view label(item) { {item.label} }
  </tabs.Tabs>
  <tabs.Panel id="sections" class="stack">
    match @section {
      :schemes => <SchemeEditor vote={@vote}/>
      :households => <RollTable vote={@vote}/>
    }
  </tabs.Panel>
  if @is_editing {
    <EditDetailsDialog key={@vote.id} vote={@vote} on.close={@is_editing = false}/>
  }
}
