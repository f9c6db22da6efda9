# Repainting by Veto

A housing office is repainting a block of flats, and wants colors that everyone can live with. This web app lets the residents choose them. Each household privately ranks the color schemes from worst to best, and their dislikes wear the schemes away until one is left.

## How a vote works
1. The office describes the schemes, lists the households and opens voting. As it opens, the schemes are drawn into a random *tie order*, which residents can see from then on.
2. The office prints each household a *letter* with its *code*. The first person to use the code joins the household at once, and anyone who uses it later waits for a resident to let them in.
3. Each household saves one *ranking*, which only its own residents can see. They can change it until voting closes.
4. At closing, every scheme gets 100 points. Each household that ranked wears away the surviving scheme that it likes least, all at the same rate. When a scheme runs out, the households that were on it move to their next worst.
5. The last scheme left wins. If the last ones run out together, the earliest of them in the tie order wins. The *runner-up* is the other scheme that lasted longest.

Residents then see the winner, the runner-up and a timeline of the count, and can print a *notice* of the result. With only one or two rankings they're shown less, since a timeline would give those rankings away. They're also emailed a reminder before closing, and the result after it.

During voting, the office can add a household that it forgot, but can't remove one. If a letter reaches the wrong person, it can *reset* that household, which removes its people and its ranking, and gives it a new code. Both go on a *record* that residents see, and keep voting open for at least 72 more hours. NOTES.md has the rest of the rules.

## Running it
    ADMIN_EMAIL=you@example.com ADMIN_PASSWORD=… stet run --watch   # http://127.0.0.1:8081
    stet test

Sign in as that admin to start a vote, and to invite managers at /people. Admins can demote or disable each other. `stet run` prints mail in place of sending it. Start reading at share/veto.stet (the count), share/runner_up.stet, src/state.stet (the rules) and src/access.stet. src/vote_mail/ has the emails about votes. site/src/saving.stet gets a press of Save to the server.

## The office is trusted
No rule stops the office from doing these things, and the owner has chosen to trust it with them.
- It holds the households' codes, and is trusted not to use them. Someone there could use one first from a personal account, with nothing on the record, and then rank for that household, or let its residents in and read their ranking.
- It may run another vote on the same building, which has a new tie order.
- It may add households, and postpone closing without limit. Both go on the record.
- It may disable someone who isn't a resident, such as someone who is waiting to be let in or hasn't used their code, and nothing is recorded.
- It can keep a household from ranking by leaving its only resident disabled, which goes on the record and gives 72 hours, but sends no email and leaves nobody to let others in.

## Limits
The owner knows of these, and has chosen to leave them.
- A vote with one or two rankings names no runner-up unless it has just two schemes, so the office has nothing to go by if the winning paint is discontinued.
- Three rankings may hide little, since the timeline gives their whole order if they agree, and two neighbors who compare theirs can work out the third's worst scheme.
- Anyone who is let in can remove the person who let them in, and keep the household and its ranking, with no email and nothing on the record.
- After closing there are no resets, so whoever first uses an unused code keeps that household, and its real residents only see the result if that person lets them in.
- Whoever can read the site's outgoing mail can read a ranking, by following a resident's link to reset their password, and nothing is recorded.
- Time that the server is down counts toward the 72 hours, so a vote can close as the server starts again, before a household that was reset could rank.
- A TZ that the machine doesn't know, such as Europe/london, stops every email about a vote, and only the log shows it.
- Late mail can mislead, as when word of a reset reaches someone who has since rejoined and ranked, or two identical reminders come together.
- A relay that hangs up just after taking an email is sent it again.

## What's proved, and what's tested
**Proved of the count** (share/veto.stet):
- It always ends, without a panic.
- Schemes start equal, each household that ranked wears away its worst survivor at the same rate, and no fraction is lost.
- The winner is the last survivor. If the last ones run out together, it's the earliest of them in the tie order.
- Of five schemes, one that over a fifth of the rankings put worst never wins, and likewise for any other number.
- A ranking is saved as it was sent. Closing counts each of the vote's rankings once, and says how many there were.

**Proved of the runner-up** (share/runner_up.stet and src/vote.stet):
- It's never the winner, and no scheme but the winner lasted longer.
- If several lasted equally long, it's the earliest of them in the tie order, and only then is it marked as picked that way.
- A closed vote has one if three or more households ranked, or if anyone did and there are just two schemes. No other vote has one.
- The screens and the email are given the same one.

**Proved of every change** (src/state.stet), and checked as each is saved too:
- Only a household's residents save its ranking, only during voting, and it lists every scheme once.
- An office account never asks to join, ranks or lets anyone in. Nobody becomes a resident while they have an office role, even if they were given it while they waited.
- People only come to a household by asking. Unless it has no people and no ranking, a resident has to let them in. Only a housemate or a reset puts a resident out.
- A ranking is only discarded by a reset, which also removes all of the household's people and changes its code.
- Only the office changes a vote or its households, except that a vote closes by itself on time. Once voting opens, the schemes and the tie order are fixed, no household is removed or renamed, and the closing time only moves later.
- A vote only closes early once half have ranked. A closed vote never changes, and no vote is deleted.
- No vote closes within 72 hours of its record showing an addition, a reset, or a resident being disabled or restored.
- During voting, each addition, reset and postponement adds an entry to the record, with the household's name or the new closing time, and when it was done. No entry is changed or removed.
- Nobody turns someone else's emails off or on.

**Proved of joining and of accounts** (src/homes.stet, src/people.stet and src/main.stet):
- The join form only works with that household's code. That there's no other way to ask isn't proved.
- Disabling or restoring a resident always goes on the record of each vote that they could rank in.
- The app calls none of Stet's functions that would let the office set someone's password or address, or remove their account or sign them out, apart from disabling them or withdrawing an invitation.

**Proved of what people see** (src/access.stet and src/privacy.stet):
- The check on who may see a vote admits the office and its residents, and nobody else. That every query makes this check is only tested.
- How a household ranked makes no difference to what any query tells other people, except through the result.
- A household's code makes no difference to what any query tells someone outside the office.
- With one or two rankings, queries tell nothing of the count but its winner and turnout. With none, they name no winner. Otherwise the screens are given the count's winner.

The last three cover every query but the office's list of people and the one that gives the site's address, and a test fails if a new one is left out. They don't cover timing, or what a result gives away, as when everyone agrees.

**Proved of letters and email** (src/letters.stet, src/vote_mail/contents.stet, src/closing.stet and src/privacy.stet):
- The list that letters are printed from has every household of the vote, each with its own name and current code.
- An email about a vote is made out to its account's own address, and never to a disabled account.
- A reminder or a result is only made out to a resident of that vote who hasn't turned emails off. Turning them off doesn't stop word of a reset.
- A reminder is dropped once the household has ranked or voting has closed. Otherwise it has the current closing time.
- Closing a vote makes its result's email due. That has the count's winner, runner-up and turnout, and no winner if nobody ranked.
- An email tells nothing else of the count, and no ranking or code makes any other difference to it.

**Proved of the page** (site/src/app.stet), by Stet's experimental model of one:
- It never lets anyone in, turns them away, ends a wait, deletes an invitation, removes a housemate, a household or a scheme, or resets a household, without a yes to a question. That the question names the right one is only tested.

**What no proof covers:**
- Drawing the screens, and queuing, wording and sending the emails. Those are only tested.
- A copy of a ranking or a code that's saved somewhere else, such as the answer to a save, which Stet keeps for a day in case it's lost. That none reaches other people is only tested.
- Stet's store and sign-in, which are trusted, and anything that an earlier build saved. An older entry on the record may have left less than 72 hours.
- Someone who can read the server's disk, or its outgoing mail, which carries the links that reset passwords. Either can get at a ranking.
- Someone in the office who uses a personal account, since the proofs are about accounts and not people.

**Only checked as each change is saved:** that a result equals a second count, whose rankings are gathered another way. That each new entry on the record is true. That nobody in a household that's voting is given an office role, and nobody becomes a resident while they're disabled. The limits on households and people, names that differ in more than case, and that each row's vote or household exists.

**Only tested:**
- That fair requests are accepted, and that each query looks its vote up as above. src/routes.tests compares the server with a plain model, and src/access.tests tries every route as a stranger.
- That neither the list of people nor a reply to a write gives a ranking or a code away, and that a result doesn't tell who gave which.
- That someone who is promoted just as they use a code doesn't join. The proofs go by the role that they had when their request began.
- That voting is only opened, or closed early, on what the manager was shown, and that no two names differ only in what can't be seen.
- That a closing time moves no further than the 72 hours need, that nothing else starts a wait, and that points are rounded correctly.
- That the draw is even, and that each opening makes one. The tie order is proved to be the draw that it's given.
- That only the office gets letters, and only during voting, and that a notice shows no more than the result's page. test/printing.py prints the largest letters and notices in Chromium, and counts the sheets. Their times are tested to have a zone and no seconds. No other browser has been tried.
- That each email is queued for the right people at the right time, is sent once, is tried again after an outage, a refusal or a crash, and is checked again just before the relay takes it. That a ranking, a reset and a closing go through while mail is down.
- That the last press of Save is the one that counts, that the page calls a ranking saved only when it is, and that a housemate's isn't overwritten unseen. src/saving.tests draws presses, outages and a housemate's saves. A page only knows of its own presses, so one that's waiting in another tab or on another device can still replace what it calls saved.
- That two taps on one spot affect only who or what was chosen (src/taps.tests, in Chromium), and that a letter's link always brings its code.
- That codes are random, that a vote closes on time, and the rest of the page.

The page uses Stet's data table, sortable list, dialogs and tabs. Households are picked for letters with the table's checkboxes. It leaves out menus, since no vote has more than a few buttons, and toasts, since one that says "saved" can outlast the ranking that it's about. The People screen is still the starter's list.

## Putting it online
Stet's pages are experimental, and `stet doc KNOWN.pages` lists their known bugs.

When you upgrade from a build that sent no email about votes, the votes that are still open get all of their emails, and those that have closed get none. A vote with under 48 hours left sends its reminder as the server starts, unless it lasts 48 hours or less in all, so set TZ first. Going back to that build takes a backup.

For a hosting service, run `stet release --verify --target x86_64-linux-gnu` and then `stet deploy docker`, which adds a Dockerfile and out/backup. Ship everything in out/, and give it these settings. `stet doc DEPLOY BACKUPS` has the rest.
- HOST=0.0.0.0 serves other machines, and PORT is 8080 by default. HOSTS lists the names that people call it by, separated by commas, such as notes.example.com or a router's nas.lan or nas.fritz.box. The server refuses any other, apart from an address or a local name such as localhost.
- STET_BEHIND_PROXY=https says that a proxy in front of it handles TLS. With no proxy, as on a local network, set it to `none`. Passwords and cookies then travel unencrypted.
- DATA is the folder that it saves in, which has to be on a disk that lasts. After the first start, set DATA_THERE=1, so that it won't start empty if that disk is missing. Back it up with `out/backup --from FOLDER --to NEW_FOLDER`, and never with cp.
- ADMIN_EMAIL and ADMIN_PASSWORD add an admin. Use an address that's yours, since its mail can reset the password. If no admin can sign in, a new address adds another.
- SMTP is the mail relay's HOST:PORT, and SMTP_LOGIN is user:password@HOST if it needs a login. MAIL_FROM is the sender's address, and SITE_URL is where the links in a mail or a letter lead. Letters can't be printed without it.
- TZ is the time zone for times in email, such as Europe/London, which needs /usr/share/zoneinfo. Without it, that's the machine's zone, which in a container is usually UTC.
