// How a scene starts the server, and the test of starting it on older data.
import server/rules
import server/scenarios { checkpoint, kill, start, wait }
import ./scenes { mailed, opened }

// Starts the server and runs a scene. It isn't with the other helpers, in scenes.tests, because
// `stet eval src/main.stet` only looks for it here.
pub fn play(scene: fn()) { scenarios.run(main, settings: scene_settings(), scene) }

fn scene_settings() -> List<Text> {
  [
    "ADMIN_EMAIL=admin@example.com",
    "ADMIN_PASSWORD=a-password",
    "SMTP={scenarios.mail_relay_address("smtp")}",
    "MAIL_FROM=app@example.com",
    "SITE_URL=https://app.example",
  ]
}

// A start with FORGET=1 finds the data as a build that sent no email about votes would have left
// it.
fn main_after_upgrade() -> u8 {
  if Env.get("FORGET") == "1" {
    forget_mailings() catch e { panic("{e}") }
  }

  main()
}

fn forget_mailings() {
  with saved_state.Store = database.open(state.store_options) {
    database.change(rules.no_caller(), (db, _) => {
      for vote_id in db.mailings.all().keys() { db.mailings.remove(vote_id) }
    })

    database.close()
  }
}

test "a vote from before there was email gets all of it if it's open, and none if it had closed"
    with scenarios {
  scenarios.run(main_after_upgrade, settings: scene_settings(), () => {
    for (name, lasting) in [("closed", 1h), ("short", 40h), ("overdue", 50h), ("ahead", 60h)] {
      _ = opened(name, lasting: lasting).resident(name, 1)
    }

    wait(61m)
    kill()
    wait(3h)
    since = checkpoint()
    start(["FORGET=1"])
    wait(1m)
    expect mailed(since) == ["overdue"]

    kill()
    start(["FORGET=0"])
    wait(9h)
    expect mailed(since) == ["ahead", "overdue"]
    results = checkpoint()
    wait(60h)
    expect mailed(results) == ["ahead", "overdue", "short"]
  })
}
