// A user's own account.
import ../../src/account
import ./layout { Field, Shell }

view AccountScreen() at "/account" in Shell {
  live wants_emails = await Server.account.wants_emails()
  var is_changed = false

  <title>"Your account"</title>
  <h1>"Your account"</h1>
  <EmailSwitch is_saved_on={@wants_emails}/>
  <form
    class="card short-form"
    on.submit={
      @is_changed = false
      await Server.account.change_password(form)
      form.reset()
      @is_changed = true
    }
  >
    <Field
      label="Current password"
      name="old_password"
      type="password"
      required
      autocomplete="current-password"
    />
    <Field
      label="New password"
      name="new_password"
      type="password"
      required
      autocomplete="new-password"
    />
    <button class="primary">"Change password"</button>
    <p role="status">
      if @is_changed { "Your password has been changed." }
    </p>
  </form>
}

view EmailSwitch(is_saved_on: Bool) {
  live is_on = Server.account.set_wants_emails.pending.last()?.args.is_wanted else is_saved_on

  <div class="card stack short-form">
    <label>
      <input
        type="checkbox"
        role="switch"
        checked={@is_on}
        on.change={Server.account.set_wants_emails(checked)}
      />
      "Email me reminders and results"
    </label>
    <p class="muted">"If the office resets your household, you're emailed either way."</p>
  </div>
}
