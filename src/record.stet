// What the office has done during a vote, which its residents can all read.

pub type Deed = postponed(to: Moment) | added(household: Text) | reset(household: Text)

pub data RecordEntry { at: Moment, deed: Deed }
