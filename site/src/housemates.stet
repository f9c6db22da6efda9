// The people who share a household's ranking.
import widgets/dialog
import ../../src/homes { Home, Housemate }

// This goes at the top of the screen, since someone is waiting for an answer.
pub view Doorbell(vote_id: Text, home: Home) {
  action let_in(person: Housemate) {
    skip if running for person

    if await dialog.confirm(
      "Let {person.name} in?",
      detail: "{person.email} could then see and change your ranking.",
      accept: "Let them in",
    ) {
      await Server.homes.let_in(vote_id, person.id)
    }
  }

  action turn_away(person: Housemate) {
    skip if running for person

    if await dialog.confirm(
      "Turn {person.name} away?",
      detail: "{person.email} would have to use the code again.",
      accept: "Turn them away",
    ) {
      await Server.homes.show_out(vote_id, person.id)
    }
  }

  for person in home.housemates if not person.is_let_in {
    <div class="alert warning join-request">
      <p>
        "{person.name} ({person.email}) asks to join {home.name}. They could then see and change your ranking."
      </p>
      <button aria-label="Let in {person.email}" on.click={let_in(person)}>"Let in"</button>
      <button class="ghost" aria-label="Turn away {person.email}" on.click={turn_away(person)}>
        "Turn away"
      </button>
    </div>
  }
}

pub view Housemates(vote_id: Text, home: Home) {
  action remove(person: Housemate) {
    skip if running

    if await dialog.confirm("Remove {person.name}?", accept: "Remove them", is_destructive: true) {
      await Server.homes.show_out(vote_id, person.id)
    }
  }

  <section class="stack housemates">
    <h2>"Your household: {home.name}"</h2>
    <p class="muted">
      "Anyone you live with can use the same letter, and you'll be asked to let them in."
    </p>
    <ul class="list">
      <li><div>"You"</div></li>
      for person in home.housemates if person.is_let_in {
        <li>
          <div>{person.name} <small>{person.email}</small></div>
          <button class="small ghost" aria-label="Remove {person.email}" on.click={remove(person)}>
            "Remove"
          </button>
        </li>
      }
    </ul>
  </section>
}
