// One vote, as the office or a resident sees it.
import icons { Icon }
import widgets/tabs
import ../../share/veto { Tally }
import ../../src/account
import ../../src/homes
import ../../src/rankings
import ../../src/votes { Overview }
import ./facade { Chip, SchemeCard }
import ./housemates { Doorbell, Housemates }
import ./layout { Shell }
import ./office_actions { OfficeActions }
import ./ranking_panel { RankingPanel }
import ./result_panel { ResultPanel }
import ./roll_table { RollTable }
import ./scheme_editor { SchemeEditor }
import ./status_line { StatusLine }
import ./tie_order_and_record { TieOrderAndRecord }

table Section | label: Str {
  schemes     | "Colors"
  households  | "Households"
}

view VoteScreen(id: Text, edit section: Section = :schemes) at "/votes/{id}" in Shell {
  live vote = await Server.votes.get(id)
  live home = await Server.homes.mine(id)
  live ranking = await Server.rankings.mine(id)
  live outcome = await Server.votes.full_outcome(id)
  live is_office = await Server.account.is_staff()

  <title>{@vote.details.building}</title>
  <header>
    <hgroup><h1>{@vote.details.building}</h1><StatusLine vote={@vote}/></hgroup>
    if @vote.stage is :closed {
      <a class="button" href="/votes/{id}/notice"><Icon name={icons.printer}/>"Print a notice"</a>
    } else if @is_office {
      <OfficeActions vote={@vote}/>
    }
  </header>
  if @home is some(home) { <Doorbell vote_id={id} home={home}/> }
  if not @vote.details.message.is_blank() { <p class="message">{@vote.details.message}</p> }
  if @is_office {
    <OfficeSections vote={@vote} tally={@outcome?.tally} section={edit @section}/>
  } else if @vote.stage is :closed {
    <ResultPanel vote={@vote} tally={@outcome?.tally}/>
    if @ranking is some(ranking) {
      <FinalRanking vote={@vote} worst_first={ranking.worst_first}/>
    }
  } else {
    <RankingPanel vote={@vote} saved={@ranking}/>
  }
  if @vote.poll is some(poll) and (not @is_office or @section is :schemes) {
    <TieOrderAndRecord vote={@vote} poll={poll}>
      if @home is some(home) { <Housemates vote_id={id} home={home}/> }
    </TieOrderAndRecord>
  }
}

view OfficeSections(vote: Overview, tally: Tally?, edit section: Section) {
  <tabs.Tabs
    id="sections"
    aria-label="Sections"
    items={Section.all}
    selected={@section}
    on.select={@section = value}
  >
    view label(item) { {item.label} }
  </tabs.Tabs>
  <tabs.Panel id="sections" class="stack">
    match (@section, vote.stage) {
      (:households, _) => <RollTable vote={vote}/>
      (:schemes, :draft) => <SchemeEditor vote={vote}/>
      (:schemes, :closed) => <ResultPanel vote={vote} tally={tally}/>
      (:schemes, :open) => <Gallery vote={vote}/>
    }
  </tabs.Panel>
}

view FinalRanking(vote: Overview, worst_first: List<Size>) {
  <section class="stack">
    <h2>"How your household ranked"</h2>
    <p class="muted">"This goes from worst to best, and only your household can see it."</p>
    <ol class="own-ranking row">
      for position in worst_first { <li><Chip design={vote.schemes[position].design}/></li> }
    </ol>
  </section>
}

view Gallery(vote: Overview) {
  <ul class="gallery">
    for scheme in vote.schemes { <SchemeCard design={scheme.design}/> }
  </ul>
}
