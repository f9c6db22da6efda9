// A proof can't tell that a query is missing from it, so this compares the server's routes with the
// source.
import server/scenarios { served_routes }
import ./main { play }

const sources = embed "../src/"

const exempt: [Str] = [
  // These are Stet's own.
  "/_calls/live", "/_calls/session", "/_calls/sign_out", "/assets/*", "/healthz", "/*",

  // This reads the accounts, which a proof can't, so it takes no State.
  "/_calls/people/list",

  // This reads only a setting, and takes no State either.
  "/_calls/letters/join_page",
]

// A module's lines, without their comments.
fn code_of(module: Str) -> List<Text> {
  (_, bytes) = sources.first_where(((path, _)) => path == "{module}.stet") else return []
  bytes.utf8_lossy().lines().map(line => Text(line.cut_text("//").0))
}

fn is_mutation_or_asked(route: Str) -> Bool {
  (module, some(name)) =
    (route.strip_prefix("/_calls/") else return false).cut('/') else return false
  code_of(module).any(line => line.starts_with("export mutation {name}("))
    or code_of("privacy").any(line => line.contains("answer(() => {module}.{name}("))
}

test "the proofs in privacy.stet ask every query" with scenarios {
  play(() => {
    routes = served_routes().map(((_, route)) => route)
    expect routes.has("/_calls/rankings/mine")
    expect routes.filter(route => not exempt.has(route) and not is_mutation_or_asked(route)) == []
  })
}
