// The first screen, which lists the votes that this person may see.
import widgets/dialog
import ../../src/account
import ../../src/homes { Request }
import ../../src/votes { Overview }
import ./details_forms { NewVoteDialog }
import ./facade { Chip }
import ./join_screen { JoinForm }
import ./layout { Shell }
import ./status_line { StatusLine }

view HomeScreen() at "/" in Shell {
  live all_votes = await Server.votes.list()
  live is_office = await Server.account.is_staff()
  live requests = await Server.homes.my_requests()
  var is_creating = false

  <header>
    <h1>"Votes"</h1>
    if @is_office {
      <button class="primary" on.click={@is_creating = true}>"New vote"</button>
    }
  </header>
  for request in @requests { <JoinRequest request={request}/> }
  if not @all_votes.is_empty() {
    <ul class="list votes">
      for vote in @all_votes { <VoteRow vote={vote}/> }
    </ul>
  }
  if not @is_office { <JoinForm/> }
  if @is_creating { <NewVoteDialog on.close={@is_creating = false}/> }
}

view VoteRow(vote: Overview) {
  <li>
    <div class="stack">
      <h2><a href="/votes/{vote.id}">{vote.details.building}</a></h2>
      <StatusLine vote={vote}/>
      if vote.winner is some(position) {
        <p>
          "Winner: " <strong><Chip design={vote.schemes[position].design}/></strong>
        </p>
      }
      if vote.runner_up is some(second) {
        <p class="muted">"Runner-up: " <Chip design={vote.schemes[second.scheme].design}/></p>
      }
    </div>
  </li>
}

// A household that this person is waiting to be let into.
view JoinRequest(request: Request) {
  action withdraw() {
    skip if running

    question = "Stop waiting to join {request.household}, {request.building}?"
    if await dialog.confirm(question, accept: "Withdraw my request") {
      await Server.homes.withdraw_request(request.vote_id)
    }
  }

  <div class="alert warning join-request">
    <p>
      "Someone has already joined {request.household}, {request.building}. "
      "Ask them to let you in. If it's nobody you live with, tell the housing office."
    </p>
    <button on.click={withdraw()}>"Stop waiting"</button>
  </div>
}
