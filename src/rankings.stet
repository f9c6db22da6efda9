// A household's one private ranking.
import calls { Seen }
import server/backend { Tx, User }
import server/private_rows { Private }
import ../share/veto
import ./access
import ./account
import ./household { Ranking }
import ./state { State }

pub data OwnRanking { worst_first: List<Size>, saved_by: Text, saved_at: Moment }

export query mine(user: User, db: State, id: Text) -> OwnRanking? { shown(db, user, id) }

fn shown(db: State, user: User, vote_id: Str) -> OwnRanking? {
  Ranking { worst_first, saved_by, saved_at } = try access.own_ranking(db, user, vote_id)
  OwnRanking { worst_first, saved_by, saved_at }
}

// `seen` is the ranking that this one replaces, so that a housemate's isn't overwritten unseen. The
// result is this one as `mine` would give it, for the next save to replace.
export mutation save(
  user: User,
  edit db: State,
  edit tx: Tx,
  id: Text,
  seen: Seen<OwnRanking?>,
  worst_first: List<Size>,
) -> OwnRanking {
  // What's saved for the count is the order that was sent.
  claim if succeeds {
    db.home_of(tx.user_id, id) is some(home)
      and db.rankings.row(home) is some(stored)
      and stored.read(private_rows.read_as(home.1))?.worst_first == worst_first
  }

  key = access.home(db, tx, id)
  vote = access.vote(db, user, id)
  if not vote.takes_rankings(tx.now) {
    fail calls.invalid("Voting has closed, so this ranking wasn't saved.")
  }

  if not veto.is_order(worst_first, vote.schemes.size) {
    fail calls.invalid("A ranking has to list every scheme exactly once.")
  }

  seen.check_unchanged(shown(db, user, id))
  (saved_by, saved_at) = (account.name_of(db, user.id), tx.now)
  db.rankings.put(key, Private(key.1, Ranking { worst_first, saved_by, saved_at }))
  OwnRanking { worst_first, saved_by, saved_at }
}
