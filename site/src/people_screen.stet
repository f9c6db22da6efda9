// The office's list of accounts. Anyone else is refused, and gets the error page.
import locale
import widgets/dialog
import ../../src/account
import ../../src/people { Person }
import ../../src/roles { Role }
import ./grace_warning
import ./layout { Field, Shell }

// Not every button in the list asks first, and answering a question uncovers someone else's.
fn ask(question: Str, detail: Str = "", accept: Str? = none, is_destructive: Bool = false) -> Bool {
  is_agreed =
    await dialog.confirm(question, detail: detail, accept: accept, is_destructive: is_destructive)
  ignore_second_tap()
  is_agreed
}

action ignore_second_tap() {
  restart if running

  await sleep(1s)
}

view PeopleScreen() at "/people" in Shell {
  live everyone = await Server.people.list()
  live is_admin = await Server.account.is_admin()

  <title>"People"</title>
  <h1>"People"</h1>
  <ul class="list" class.untappable={ignore_second_tap.running}>
    for person in @everyone { <PersonRow person={person} is_admin={@is_admin}/> }
  </ul>
  <h2>"Invite someone"</h2>
  <form
    class="card"
    on.submit={
      await Server.people.invite(form)
      form.reset()
    }
  >
    <Field label="Their name" name="name" required autocomplete="off"/>
    <Field label="Their email" name="email" type="email" required autocomplete="off"/>
    <label>
      "Their role"
      <select name="role">
        for role in Role.all.filter(it => @is_admin or it is :resident) key role {
          <option value={role}>{role.name}</option>
        }
      </select>
    </label>
    if @is_admin {
      <p class="muted">"An admin can demote or disable any other admin, including you."</p>
    }
    <button class="primary">"Invite"</button>
  </form>
}

view PersonRow(person: Person, is_admin: Bool) {
  fn switch_account(verb: Str) {
    (id, is_disabled) = (copy person.id, not person.is_disabled)
    buildings = await Server.people.voting_in(id)
    if buildings.is_empty()
        or await ask(
          "{verb} {person.name}?",
          detail: "They're a resident in the vote at {locale.list(buildings)}. {grace_warning.text()}",
          accept: "{verb} them",
        ) {
      await Server.people.set_disabled(id, is_disabled)
    }
  }

  fn delete() {
    question = "Delete the invitation to {person.email}?"
    if await ask(question, accept: "Delete it", is_destructive: true) {
      await Server.people.withdraw(person.id)
    }
  }

  <li tabindex="-1">
    <div>
      "{person.name} ({person.email})"
      <small>
        {person.role.name}
        if person.is_invited { ", invited" }
      </small>
    </div>
    if person.may_change {
      for role in Role.all.filter(it => is_admin and it != person.role) key role {
        <button
          aria-label="Make {person.email} {role.name}"
          on.click={await Server.people.set_role(person.id, role)}
        >
          "Make {role.name}"
        </button>
      }
      verb = if person.is_disabled { "Enable" } else { "Disable" }
      <button aria-label="{verb} {person.email}" on.click={await switch_account(verb)}>
        {verb}
      </button>
      if person.is_invited {
        <button aria-label="Delete {person.email}" on.click={await delete()}>"Delete"</button>
      }
    }
  </li>
}
