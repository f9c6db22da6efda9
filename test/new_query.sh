#!/bin/sh
# Adds a query to a copy of the project, and expects Stet to refuse it for the right reason.
set -e
project=$(cd "$(dirname "$0")/.." && pwd)
copy=$(mktemp -d)
trap 'rm -rf "$copy"' EXIT
cd "$project"
cp -R package.stet saved share site src "$copy"
cd "$copy"

# Takes the words that the refusal has to have, and then stet's arguments. Reads the query.
expect_refusal() {
  reason=$1
  shift
  cat "$project/src/rankings.stet" - > src/rankings.stet
  if stet "$@" > said.txt 2>&1 || ! grep -qF "$reason" said.txt; then
    cat said.txt
    echo "stet $* should have failed with: $reason"
    exit 1
  fi
}

# With this, a neighbor could try each order until they found a household's.
expect_refusal 'never uses Private.new' check <<'END'

export query guess(
  _: User,
  db: State,
  id: Text,
  household_id: Text,
  worst_first: List<Size>,
  saved_by: Text,
  saved_at: Moment,
) -> Bool {
  stored = db.rankings.get((id, household_id)) else return false
  stored == Private(household_id, Ranking { worst_first, saved_by, saved_at })
}
END

# This one is harmless, but only the proofs in src/privacy.stet could say so.
expect_refusal '/_calls/rankings/total' test src/privacy.tests <<'END'

export query total(_: User, db: State) -> Int { db.rankings.size() }
END
