// The emails about votes that are waiting to go. A change only saves who is owed what, so it never
// waits for the relay.
import json { Json }
import server/jobs
import server/saved_state { Tx }

pub type Topic = reminder | reset(household: Text) | result

pub Topic is Json { is_saved = true }

pub data Owed { person_id: Text, vote_id: Text, topic: Topic }

pub Owed is Json { is_saved = true }

pub data Outbox {}

pub Outbox is jobs.Queue {
  name = "vote_mail"  // Emails that are waiting are saved under this name.
  Value = Owed
}

pub fn add(edit tx: Tx, person_ids: [Text], vote_id: Str, topic: Topic) {
  for person_id in person_ids {
    Outbox {}.add(edit tx, vote_id, Owed { person_id, vote_id, topic })
  }
}
