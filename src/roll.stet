// The office's list of a vote's households.
import calls { Seen }
import fields
import server/backend { After, Staff, Tx }
import ./access
import ./account
import ./codes
import ./grace
import ./household { Household, HouseholdKey, MembershipKey }
import ./household_names
import ./record { RecordEntry }
import ./state { State }
import ./vote_mail/outbox

pub type Progress = not_joined | joined | ranked

pub data Entry { key id: Text, name: Text, code: Text, residents: Text, progress: Progress }

pub Entry is fields.Fields

export query list(staff: Staff, db: State, id: Text) -> List<Entry> {
  _ = access.managed_vote(db, staff, id)
  db.households.all().under(id).to_list().map(((key, household)) => entry(db, key, household))
}

fn entry(db: State, key: HouseholdKey, household: Household) -> Entry {
  residents = db.residents_of(key).map(person_id => account.name_of(db, person_id)).join(", ")
  progress: Progress = if db.rankings.has(key) {
    :ranked
  } else if residents.is_empty() {
    :not_joined
  } else {
    :joined
  }

  Entry { id: key.1, name: household.name, code: household.code, residents, progress }
}

// Drawing codes needs a port, which a transaction can't use, so Addition's `save` is the
// transaction.
export mutation add(_: Staff, id: Text, names: Text) -> After<Addition, ()> {
  households = household_names.read(names).map(name => Household { name, code: codes.draw() })
  After(Addition { vote_id: id, households })
}

data Addition { vote_id: Text, households: List<Household> }

Addition is backend.Change {
  fn save(self, staff: Staff, edit db: State, edit tx: Tx) {
    is_draft = access.managed_vote(db, staff, @vote_id).stage() is :draft
    if not is_draft { _ = access.open_vote(db, staff, @vote_id, tx.now) }
    listed = db.households.all().under(@vote_id).values()
    household_names.check_additions(listed.map(it => it.name), @households.map(it => it.name))
    for household in @households {
      invariant has_only_gained(db, old db, @vote_id)
      invariant is_draft or has_recorded_gains(db, old db, tx.now)
      invariant every key: (Text, Text) {
        db.record.row(key) == (old db).record.row(key)
          or (not is_draft and key.0 == @vote_id and db.record.row(key)?.at == tx.now)
      }

      key = (@vote_id, tx.new_id())
      db.households.insert(key, household)
      if not is_draft {
        db.record.insert(key, RecordEntry { at: tx.now, deed: :added(household.name) })
      }
    }

    if not is_draft { grace.begin(edit db, edit tx, @vote_id) }
  }
}

export mutation remove(staff: Staff, edit db: State, id: Text, household_id: Text) {
  _ = access.draft(db, staff, id)
  db.households.remove((id, household_id))
}

// This is for a letter that reached the wrong person, or for people who have moved out. The ranking
// goes with them, or else the office could read it by using the new code.
export mutation reset(_: Staff, id: Text, seen: Seen<Entry>) -> After<Reset, ()> {
  After(Reset { vote_id: id, seen, new_code: codes.draw() })
}

data Reset { vote_id: Text, seen: Seen<Entry>, new_code: Text }

Reset is backend.Change {
  fn save(self, staff: Staff, edit db: State, edit tx: Tx) {
    _ = access.open_vote(db, staff, @vote_id, tx.now)
    key = (@vote_id, @seen.value.id)
    household = db.households.get(key) else fail calls.not_found("That household isn't listed.")
    @seen.check_unchanged(entry(db, key, household))

    if @new_code == household.code { panic("a code has 59 random bits") }

    outbox.add(edit tx, db.residents_of(key), @vote_id, :reset(household.name))
    for member in db.memberships.all_with_key(it => it.household, key).keys() {
      invariant has_only_lost_people(db, old db, key)

      db.memberships.remove(member)
    }

    if db.people_in(key) != 0 { panic("everyone has just been removed") }
    db.rankings.remove(key)
    db.households.put(key, Household { ..household, code: @new_code })
    db.put_on_record(edit tx, @vote_id, :reset(household.name))
    grace.begin(edit db, edit tx, @vote_id)
  }
}

// ## What the loops above do, for the proofs of `State.rules`

spec fn has_only_gained(db: State, was: State, vote_id: Str) -> Bool {
  every key: HouseholdKey {
    (was.record.row(key) is none or db.record.row(key) == was.record.row(key))
      and (db.households.row(key) == was.households.row(key)
        or (key.0 == vote_id and was.households.row(key) is none))
  }
}

spec fn has_recorded_gains(db: State, was: State, now: Moment) -> Bool {
  every key: HouseholdKey {
    if was.households.row(key) is none and db.households.row(key) is some(added) {
      was.record.row(key) is none
        and db.record.row(key) == RecordEntry { at: now, deed: :added(added.name) }
    }
  }
}

spec fn has_only_lost_people(db: State, was: State, home: HouseholdKey) -> Bool {
  every key: MembershipKey {
    db.memberships.row(key) == was.memberships.row(key)
      or (db.memberships.row(key) is none
        and key.1 == home.0
        and was.memberships.row(key)?.household_id == home.1)
  }
}
