// What the office has done during a vote, which its residents can all read.

// `disabled` and `enabled` are about one resident's account. They name only the household, since
// neighbors aren't told who lives where.
pub type Deed =
  | postponed(to: Moment)
  | added(household: Text)
  | reset(household: Text)
  | disabled(household: Text)
  | enabled(household: Text)

pub data RecordEntry { at: Moment, deed: Deed }
