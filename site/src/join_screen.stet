// Where a resident enters the code from their letter.
import router
import ../../src/homes
import ./layout { Field, Shell }

// A letter's link is /join#CODE. A browser doesn't send that part, so it stays out of logs.
view JoinScreen() at "/join" in Shell {
  var links_entered = 0

  // Entering a link here doesn't load the page, and it may be the same link again.
  task count_links {
    loop {
      await Window.wait_for(["popstate"])
      @links_entered += 1
    }
  }

  <title>"Join your household"</title>
  <h1>"Join your household"</h1>

  // Each link starts the form over, and so does a reload, which would bring back stored typing.
  <div data-never-store=""><JoinForm key={@links_entered} code={router.fragment()}/></div>
}

// For a visitor who has followed that link. Signing in brings them back to it, code and all.
pub view LetterGreeting() {
  <h1>"Repainting by Veto"</h1>
  <p>
    "To use your letter, create an account or sign in."
    if not router.fragment().is_empty() { " You won't need to type its code." }
  </p>
}

pub view JoinForm(code: Str = "") {
  <form
    class="card short-form"
    on.submit={
      // allow(unchecked-edit): The code comes from the link, and replaces nothing that's saved.
      vote_id = await Server.homes.join(form)
      form.reset()
      if vote_id is some(id) { router.push("/votes/{id}") } else { router.push("/") }
    }
  >
    <Field
      label="The code on your letter"
      name="code"
      value={code}
      placeholder="XXXX-XXXX-XXXX"
      autocomplete="off"
      autocapitalize="characters"
      required
    />
    <button class="primary">"Join my household"</button>
    <p class="muted">
      "The housing office sends one to each household. Ask them if you've lost it."
    </p>
  </form>
}
