# Repainting by Veto

A housing office is repainting a block of flats, and wants colors that everyone can live with. This web app lets the residents choose them. Each household privately ranks the color schemes from worst to best, and their dislikes wear the schemes away until one is left.

## How a vote works
1. The office describes the schemes, lists the households and opens voting. As it opens, the schemes are drawn into a random *tie order*, which residents can see from then on.
2. The office prints each household a *letter* with its *code*. The first person to use the code joins the household at once, and anyone who uses it later waits for a resident to let them in.
3. Each household saves one *ranking*, which only its own residents can see. They can change it until voting closes.
4. At closing, every scheme gets 100 points. Each household that ranked wears away the surviving scheme that it likes least, all at the same rate. When a scheme runs out, the households that were on it move to their next worst.
5. The last scheme left wins. If the last ones run out together, the earliest of them in the tie order wins. The *runner-up* is the other scheme that lasted longest.

Residents then see the winner, the runner-up and a timeline of the count, and can print a *notice* of the result. With only one or two rankings they're shown less, since a timeline would give those rankings away. They're also emailed a reminder before closing, and the result after it.

During voting, the office can add a household that it forgot, but can't remove one. If a letter reaches the wrong person, it can *reset* that household, which removes its people and its ranking, and gives it a new code. Both go on a *record* that residents see, and keep voting open for at least 72 more hours. NOTES.md has the rest of the rules.

## Try a small vote
With Stet installed, start the server from this folder. It makes an office account with this address and password, and prints each email in the terminal in place of sending it.

```sh
ADMIN_EMAIL=office@example.com ADMIN_PASSWORD=paint-the-block stet run
```

When it prints `ready 8080`, open http://127.0.0.1:8080 in a browser.

**Set the vote up as the office.**
1. Sign in as `office@example.com`, with the password `paint-the-block`.
2. Press **New vote**, call the building `Alder Court`, and press **Create draft**.
3. Press **Add a scheme**, name it `Brick`, pick any colors, and press **Save scheme**. Add `Moss` and `Chalk` in the same way.
4. Choose **Households**, press **Add households**, enter `Flat 1..3`, and press **Add to the list**. The list now gives each flat's code. Copy those three down, since they stand in for the letters.
5. Press **Open voting**, choose a time tomorrow, and press **Draw and open**. Then sign out.

**Vote as each of these three residents in turn.**

| Name | Email | Household | Worst | Next worst | Best |
|-|-|-|-|-|-|
| Ann | `ann@example.com` | Flat 1 | Brick | Moss | Chalk |
| Bo | `bo@example.com` | Flat 2 | Brick | Chalk | Moss |
| Cy | `cy@example.com` | Flat 3 | Moss | Brick | Chalk |

1. Press **Create an account**, enter their email, their name and the password `paint-the-block`, and press **Join**.
2. The terminal prints an email called "Your code to join", with a code on the next line. Enter that code, which confirms their address, and press **Join** again.
3. Enter their flat's code under **The code on your letter**, and press **Join my household**.
4. Press **This is the worst** under their worst scheme, and **Next worst** under the next. Press **Save ranking**, and sign out.

**Close the vote as the office.** Sign in again, choose **Alder Court**, and press **Close now** and then **Close and count**.

Chalk wins with 75.0 of its 100 points left, and Moss is the runner-up. Ann and Bo both began on Brick, so it ran out when everyone had spent 50 points. By then Cy had taken 50 from Moss. Ann and Cy took 25 more each to finish it, while Bo took 25 from Chalk.

Ctrl-C stops the server. It keeps everything in data/, so delete that folder to start afresh. In a real office, this first account is an admin, who invites managers from the **People** screen. Admins can demote or disable each other.

## The office is trusted
No rule stops the office from doing these things, and the owner has chosen to trust it with them.
- It holds the households' codes, and is trusted not to use them. Someone there could use one first from a personal account, with nothing on the record, and then rank for that household, or let its residents in and read their ranking.
- It may run another vote on the same building, which has a new tie order.
- It may add households, and postpone closing without limit. Both go on the record.
- It may disable someone who isn't a resident, such as someone who is waiting to be let in or hasn't used their code, and nothing is recorded.
- It can keep a household from ranking by leaving its only resident disabled, which goes on the record and gives 72 hours, but sends no email and leaves nobody to let others in.

## Limits
The owner knows of these, and has chosen to leave them.
- A vote with one or two rankings names no runner-up unless it has just two schemes, so the office has nothing to go by if the winning paint is discontinued.
- Three rankings may hide little, since the timeline gives their whole order if they agree, and two neighbors who compare theirs can work out the third's worst scheme.
- Anyone who is let in can remove the person who let them in, and keep the household and its ranking, with no email and nothing on the record.
- After closing there are no resets, so whoever first uses an unused code keeps that household, and its real residents only see the result if that person lets them in.
- Whoever can read the site's outgoing mail can read a ranking, by following a resident's link to reset their password, and nothing is recorded.
- Time that the server is down counts toward the 72 hours, so a vote can close as the server starts again, before a household that was reset could rank.
- A TZ that the machine doesn't know, such as Europe/london, stops every email about a vote, and only the log shows it.
- Late mail can mislead, as when word of a reset reaches someone who has since rejoined and ranked, or two identical reminders come together.
- A relay that hangs up just after taking an email is sent it again.
- A page only knows of its own presses of Save, so one that's waiting in another tab or on another device can still replace what it calls saved.

## What's proved, and what's tested
A rule is *proved* if `stet prove` shows that it holds for every input. It's *checked* if the server tests it as each change is saved, and refuses a change that breaks it. It's *tested* if `stet test --scripts` tries it on examples, many of them drawn at random.

In short, the count, the privacy of rankings and most of the rules of fair play are proved. That fair requests are accepted is only tested, against a plain model of a vote. So are drawing the screens, printing and sending email.

### The count
These are proved, in share/veto.stet, share/runner_up.stet and src/closing.stet among others:
- A ranking is saved as it was sent. Closing counts each of the vote's rankings once, and says how many there were.
- The count always ends, without a panic. Schemes start equal, each household that ranked wears away its worst survivor at the same rate, and no fraction is lost.
- The winner is the last survivor. If the last ones run out together, it's the earliest of them in the tie order.
- Of five schemes, one that over a fifth of the rankings put worst never wins, and likewise for any other number.
- The runner-up is never the winner, and no scheme but the winner lasted longer. If several lasted equally long, it's the earliest of them in the tie order, and only then is it marked as picked that way.
- A closed vote has a runner-up if three or more households ranked, or if anyone did and there are just two schemes. No other vote has one.
- The screens and the email are given the count's winner, or none if nobody ranked, and the same runner-up.
- The tie order is the draw that it's given.

Each result is also checked against a second count, whose rankings are gathered another way. It's only tested that the draw is even, that each opening makes one, and that points are rounded correctly.

### Privacy
These are proved, in src/access.stet and src/privacy.stet:
- The test of who may see a vote admits the office and its residents, and nobody else.
- How a household ranked makes no difference to what a query tells other people, except through the result. A query is any request by which the page reads something.
- A household's code makes no difference to what a query tells someone outside the office.
- With one or two rankings, queries tell nothing of the count but its winner and turnout.

The last three leave out two queries, which give the office's list of people and the site's address. They don't cover timing, or what a result gives away, as when everyone agrees.

It's only tested that every query asks who may see its vote, and that a result doesn't tell who gave which ranking. So is that no ranking or code gets out by the list of people, by the reply to a write, or by a copy that's saved elsewhere, such as the answer to a save, which Stet keeps for a day.

### Households and accounts
These are proved, most of them of every change to the data, in src/state.stet:
- Only a household's residents save its ranking, only during voting, and it lists every scheme once.
- People only come to a household by asking, and the join form only works with that household's code. Unless it has no people and no ranking, a resident has to let them in. Only a housemate or a reset puts a resident out.
- A ranking is only discarded by a reset, which also removes all of the household's people and changes its code.
- An office account never asks to join, ranks or lets anyone in. Nobody becomes a resident while they have an office role, even if they were given it while they waited.
- The app calls none of Stet's functions that would let the office set someone's password or address, or remove their account or sign them out, apart from disabling them or withdrawing an invitation.

It's only checked that nobody in a household that's voting is given an office role, and that nobody becomes a resident while they're disabled. So are the limits on households and people, that names differ in more than case, and that each row's vote or household exists.

It's only tested that codes are random, that no two names differ only in what can't be seen, and that someone who is promoted just as they use a code doesn't join, since the proofs go by the role that they had when their request began. It isn't proved that the join form is the only way to ask.

### Fair play
These are proved, in src/state.stet and src/people.stet:
- Only the office changes a vote or its households, except that a vote closes by itself on time.
- Once voting opens, the schemes and the tie order are fixed, no household is removed or renamed, and the closing time only moves later.
- A vote only closes early once half have ranked. A closed vote never changes, and no vote is deleted.
- During voting, each addition, reset and postponement adds an entry to the record, with the household's name or the new closing time, and when it was done. Disabling or restoring a resident goes on the record of each vote that they could rank in. No entry is changed or removed.
- No vote closes within 72 hours of its record showing an addition, a reset, or a resident being disabled or restored.

It's only checked that each new entry on the record is true. It's only tested that a vote does close on time, that a closing time moves no further than the 72 hours need, that nothing else starts a wait, and that voting is only opened, or closed early, on what the manager was shown.

### Letters and email
These are proved, in src/letters.stet and src/vote_mail/contents.stet among others:
- The list that letters are printed from has every household of the vote, each with its own name and current code.
- An email about a vote is made out to its account's own address, and never to a disabled account.
- A reminder or a result is only made out to a resident of that vote who hasn't turned emails off. Turning them off doesn't stop word of a reset, and nobody turns someone else's off or on.
- A reminder is dropped once the household has ranked or voting has closed. Otherwise it has the current closing time.
- Closing a vote makes its result's email due. That tells nothing of the count but its winner, runner-up and turnout, and no ranking or code makes any other difference to an email.

It's only tested that each email is queued for the right people at the right time, is worded correctly, is sent once, is tried again after a failure, and is checked again just before it goes. So is that a ranking, a reset and a closing go through while mail is down.

It's also only tested that just the office gets letters, and just during voting, that a notice shows no more than the result's page, and that printed times have a zone and no seconds. The largest letters and notices are printed in Chromium, to count their sheets. No other browser has been tried.

### The page
One rule is proved, in site/src/app.stet, by Stet's experimental model of a page. It never lets anyone in, turns them away, ends a wait, deletes an invitation, removes a housemate, a household or a scheme, or resets a household, without a yes to a question.

The rest is only tested. That includes that the question names the right one, that two taps on one spot affect only what was chosen, and that a letter's link always brings its code. It also includes saving: the last press of Save counts, a ranking is called saved only when it is, and a housemate's isn't overwritten unseen.

### What no proof covers
- Stet's store and sign-in are trusted, and so is anything that an earlier build saved. An older entry on the record may have left less than 72 hours.
- Someone who can read the server's disk, or its outgoing mail, can get at a ranking.
- The proofs are about accounts and not people, so they say nothing of someone in the office who uses a personal account.

## Changing it
AGENTS.md says where things are in the code, and how to test a change.

The page uses Stet's data table, sortable list, dialogs and tabs. It leaves out menus, since no vote has more than a few buttons, and toasts, since one that says "saved" can outlast the ranking that it's about. The People screen is a plain list, which came with Stet's accounts.

## Putting it online
Stet's pages are experimental, and `stet doc KNOWN.pages` lists their known bugs.

When you upgrade from a build that sent no email about votes, the votes that are still open get all of their emails, and those that have closed get none. A vote with under 48 hours left sends its reminder as the server starts, unless it lasts 48 hours or less in all, so set TZ first. Going back to that build takes a backup.

For a hosting service, run `stet release --verify --target x86_64-linux-gnu` and then `stet deploy docker`, which adds a Dockerfile and out/backup. Ship everything in out/, and give it these settings. `stet doc DEPLOY BACKUPS` has the rest.
- HOST=0.0.0.0 serves other machines, and PORT is 8080 by default. HOSTS lists the names that people call it by, separated by commas, such as repainting.example.com. The server refuses any other, apart from an address or a local name such as localhost.
- STET_BEHIND_PROXY=https says that a proxy in front of it handles TLS. With no proxy, as on a local network, set it to `none`. Passwords and cookies then travel unencrypted.
- DATA is the folder that it saves in, which has to be on a disk that lasts. After the first start, set DATA_THERE=1, so that it won't start empty if that disk is missing. Back it up with `out/backup --from FOLDER --to NEW_FOLDER`, and never with cp.
- ADMIN_EMAIL and ADMIN_PASSWORD add an admin. Use an address that's yours, since its mail can reset the password. If no admin can sign in, a new address adds another.
- SMTP is the mail relay's HOST:PORT, and SMTP_LOGIN is user:password@HOST if it needs a login. MAIL_FROM is the sender's address, and SITE_URL is where the links in a mail or a letter lead. Letters can't be printed without it.
- TZ is the time zone for times in email, such as Europe/London, which needs /usr/share/zoneinfo. Without it, that's the machine's zone, which in a container is usually UTC.
