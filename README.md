# Repainting by Veto

Residents choose their building's colors by wearing away the schemes that they dislike. The office describes the schemes and gives each household a code. Each household ranks privately, and at closing everyone sees the winner, a timeline and a replay. NOTES.md has the rules.

    ADMIN_EMAIL=you@example.com ADMIN_PASSWORD=… stet run --watch   # http://127.0.0.1:8081
    stet test

Sign in as that admin to start a vote, and to invite managers at /people. Admins can demote or disable each other. `stet run` prints mail in place of sending it. Start reading at share/veto.stet (the count), src/state.stet (the rules) and src/access.stet.

## What's proved, and what's tested
**Proved of the count,** whenever it returns: schemes start equal, each household that ranked wears away its worst survivor at the same rate, no fraction is lost, and the winner is the last survivor, or the earliest drawn of those that tie. Of n schemes, one that over 1/n of those households like least never wins.

**Proved of every change:** only a household's residents save its ranking, and only during voting. The schemes and the tie order are fixed once voting opens. A closed vote never changes. A ranking is only discarded by the office, along with its household's people. Only a resident's own lookup, the closing count and the rules can look inside a ranking.

**Checked on every change:** who lets people in, that a ranking is complete, that a result is the count of the saved rankings, and that the office's changes go on the record.

**Only tested:** gathering the rankings for the count, that the count ends, the draw's randomness, closing on time, who sees a vote, and all of the page. Rankings aren't hidden from whoever can read the server's disk.

The page uses Stet's data table, sortable list, dialogs, tabs and toasts. It leaves out menus, since no vote has more than a few buttons. The People screen is still the starter's list.

## Putting it online
Stet's pages are experimental, and `stet doc KNOWN.pages` lists their known bugs.

For a hosting service, run `stet release --verify --target x86_64-linux-gnu` and then `stet deploy docker`, which adds a Dockerfile and out/backup. Ship everything in out/, and give it these settings. `stet doc DEPLOY BACKUPS` has the rest.
- HOST=0.0.0.0 serves other machines, and PORT is 8080 by default. HOSTS lists the names that people call it by, separated by commas, such as notes.example.com or a router's nas.lan or nas.fritz.box. The server refuses any other, apart from an address or a local name such as localhost.
- STET_BEHIND_PROXY=https says that a proxy in front of it handles TLS. With no proxy, as on a local network, set it to `none`. Passwords and cookies then travel unencrypted.
- DATA is the folder that it saves in, which has to be on a disk that lasts. After the first start, set DATA_THERE=1, so that it won't start empty if that disk is missing. Back it up with `out/backup --from FOLDER --to NEW_FOLDER`, and never with cp.
- ADMIN_EMAIL and ADMIN_PASSWORD add an admin. Use an address that's yours, since its mail can reset the password. If no admin can sign in, a new address adds another.
- SMTP is the mail relay's HOST:PORT, and SMTP_LOGIN is user:password@HOST if it needs a login. MAIL_FROM is the sender's address, and SITE_URL is where a mail's links lead.
