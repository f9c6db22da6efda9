// The next time that a vote writes to its residents, as it's saved.
import server/store

// `nothing` is for an open vote that has had its reminder, or is too short for one.
pub type Mailing = reminder(at: Moment) | nothing | result(at: Moment)

pub data MailingIndexes { due: store.Due }

pub MailingIndexes is store.Indexes<Text, Mailing> {
  fn add_keys(edit self, _vote_id: Text, mailing: Mailing) {
    match mailing {
      :reminder(at) | :result(at) => @due.add(at)
      :nothing => {}
    }
  }
}
