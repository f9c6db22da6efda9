// How the office prepares a vote.
import calls { Edit, Seen }
import server/backend { Staff, Tx }
import ../share/scheme { Design, Scheme, max_schemes }
import ./access
import ./names
import ./state { State }
import ./vote { Details, Vote }

export mutation create(_: Staff, edit db: State, edit tx: Tx, details: Details) -> Text {
  id = tx.new_id()
  db.votes.insert(id, Vote { details })
  id
}

export mutation describe(staff: Staff, edit db: State, id: Text, change: Edit<Details>) -> Details {
  var draft = access.draft(db, staff, id)
  draft.details = change.over(draft.details)
  db.votes.put(id, draft)
  draft.details
}

export mutation add_scheme(staff: Staff, edit db: State, edit tx: Tx, id: Text, design: Design) {
  var draft = access.draft(db, staff, id)
  if draft.schemes.size >= max_schemes {
    fail calls.invalid("A vote can have at most {max_schemes} schemes.")
  }

  added = Scheme { id: tx.new_id(), design }
  check_name_is_free(draft, added)
  draft.schemes.push(added)
  db.votes.put(id, draft)
}

export mutation change_scheme(
  staff: Staff,
  edit db: State,
  id: Text,
  scheme_id: Text,
  change: Edit<Design>,
) -> Design {
  var draft = access.draft(db, staff, id)
  at = position_of(draft, scheme_id)
  changed = Scheme { id: scheme_id, design: change.over(draft.schemes[at].design) }
  check_name_is_free(draft, changed)
  draft.schemes[at] = changed
  db.votes.put(id, draft)
  changed.design
}

export mutation remove_scheme(staff: Staff, edit db: State, id: Text, seen: Seen<Scheme>) {
  var draft = access.draft(db, staff, id)
  at = position_of(draft, seen.value.id)
  seen.check_unchanged(draft.schemes.remove(at))
  db.votes.put(id, draft)
}

fn position_of(draft: Vote, scheme_id: Str) -> Size {
  draft.schemes.find_where(scheme => scheme.id == scheme_id)
    else fail calls.not_found("That scheme has been removed.")
}

fn check_name_is_free(draft: Vote, wanted: Scheme) {
  key = names.key(wanted.design.name)
  if draft.schemes.any(other => other.id != wanted.id and names.key(other.design.name) == key) {
    fail calls.invalid("Another scheme already has that name.")
  }
}
