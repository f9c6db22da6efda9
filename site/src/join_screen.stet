// Where a resident enters the code from their letter.
import router
import ../../src/homes
import ./layout { Field, Shell }

// A letter's link is /join#CODE. A browser doesn't send that part, so it stays out of logs.
view JoinScreen() at "/join" in Shell {
  <title>"Join your household"</title>
  <h1>"Join your household"</h1>
  <JoinForm code={router.fragment()}/>
}

pub view JoinForm(code: Str = "") {
  <form
    class="card short-form"
    on.submit={
      // allow(unchecked-edit): The code comes from the link, and replaces nothing that's saved.
      vote_id = await Server.homes.join(form)
      form.reset()
      if vote_id is some(id) { router.push("/votes/{id}") } else { router.push("/") }
    }
  >
    <Field
      label="The code on your letter"
      name="code"
      value={code}
      placeholder="XXXX-XXXX-XXXX"
      autocomplete="off"
      autocapitalize="characters"
      required
    />
    <button class="primary">"Join my household"</button>
    <p class="muted">
      "The housing office sends one to each household. Ask them if you've lost it."
    </p>
  </form>
}
