// The next time that a vote writes to its residents, as it's saved.
import server/store

pub type Mailing = result(at: Moment)

pub data MailingIndexes { due: store.Due }

pub MailingIndexes is store.Indexes<Text, Mailing> {
  fn add_keys(edit self, _vote_id: Text, mailing: Mailing) {
    match mailing {
      :result(at) => @due.add(at)
    }
  }
}
