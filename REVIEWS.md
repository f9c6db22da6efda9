# Reviews
The four bugs below and the double tap have since been fixed. The owner has left the other points as they are, and README.md lists them.

## 9 January 2027, of 04f876d
Two small bugs. I found no wrong count, lost ranking or panic.

### What I tried
All of it was on the built server, with Chromium and a mail relay of my own.
- 45 random votes against a separate count in exact fractions, up to 12 schemes and 500 rankings of 1,000 households. The winner, the runner-up, the timeline's figures and the emails all agreed, and each notice took one sheet.
- Strangers and visitors, two housemates saving, 200 saves racing the closing time, a reset with the ranking screen open, and a closing with letters on screen.
- Killing the server during a save and in mid-mailing (nothing lost, and one email repeated, as NOTES.md allows). A relay that refuses up to half of the addresses, which held the rest up by 6 seconds at most.
- Odd names and ranges, 999 households added during voting, 24 awkward letters, and a letter's time in 15 browser languages.
- Not tried: another browser, an upgrade from an earlier build, or waiting out the 72 hours and the three days of retries.

### Bugs
**1. A letter's link doesn't bring its code once something has been typed in the code box.**
- Input: signed in, enter a letter's link with its last character missing, as someone copying it from paper might. Press "Join my household", and be refused. Type another wrong code in the box, and be refused again. Then enter the right link, `/join#CODE`, in the same tab, and press "Join my household".
- Right answer: they join. NOTES.md says that with a letter's link they "needn't type the code".
- What it did: the box kept the wrong code, and the page said "We don't know that code. Check it against your letter.", though the address was exactly the letter's. Reloading put the right code in.

**2. An office account can be let into a household after closing.**
- Input: Ann joins Flat 1 and ranks. Ed uses the same code, and waits. The vote closes, and an admin makes Ed a manager. Ann opens the vote, which still says that Ed asks to join, and presses "Let in".
- Right answer: Ed isn't let in. NOTES.md's rules that always hold have "An office account never joins a household", and README.md called that proved.
- What it did: it let him in. The office's list gives Flat 1's residents as Ann and Ed. He can't read the ranking while he's a manager, and can once he's demoted.

### For the owner to decide
I saw each of these. They look deliberate, but could hurt someone.
- **A vote with one or two rankings and over two schemes has no runner-up,** though the ticket asks for one. If its winning paint is discontinued, the office has no timeline to go by either. This is the open question in NOTES.md.
- **Three rankings may hide little.** When three agree, the timeline gives their whole order, and the office's list says whose it is. When two neighbors compare theirs, its first round tells them the third household's worst scheme.
- **The office can keep a household from ranking by leaving its only resident disabled.** That goes on the record and gives 72 hours, but no email is sent, and anyone else who uses the code waits with nobody to let them in. README.md doesn't list this among the things that the office is trusted with.
- **Anyone who is let in can remove the person who let them in,** and keep the household and its ranking. No email is sent, and nothing is recorded.
- **After closing, whoever first uses an unused code keeps that household.** If it's the wrong person, its real residents can't see the result unless that person lets them in, since a reset is refused by then.
- **Whoever can read the site's outgoing mail can read a ranking,** by asking for a resident's password reset and following the link. Nothing is recorded. That matters if the office runs the relay.
- The owner has already accepted that someone in the office can use a code from a personal account, and disable someone who hasn't joined. Both still work, with nothing on the record.

## 9 January 2027, of bc6f70a
A second look, where the review above didn't go. Two more small bugs, both on the ranking screen while a save is waiting for the server. The code hasn't changed, so the two above are still open.

### What I tried
It was on the built server, with Chromium and a mail relay of my own, except that waits of hours or days were in scenes that I didn't commit.
- Upgrades from d7b290e, 339a2d8 and 7c8c859, each with ten votes at different stages and a page left open. Nothing was lost, and just the right reminders and results went, once each.
- The ranking screen offline, on a slow line, across a restart, at nine sizes from 320 to 1,920 pixels wide, and with dragging. A session that ends in mid-ranking, someone else signing in there, and Back after signing out showed nobody another household's ranking.
- The replay against a separate count in exact fractions, at eight moments in each of 15 random votes, both rounded and exact. All agreed.
- Two managers editing one scheme, two admins removing each other at once, double clicks, a row that changes under a reset's question, ticking across sorted pages, and closing times as the clocks change.
- A relay that hangs, answers late or is down for 70 and 75 hours. Odd addresses, odd names in a subject, and odd values of TZ, SITE_URL and ADMIN_EMAIL.
- The store's files cut short, altered or missing. With a journal cut short after a clean stop, the server refused to start. After a kill, it started without the lost writes, and the log said that the file was cut.
- Not tried: another browser, or Docker and out/backup, since `stet deploy docker` doesn't run on this machine.

### Bugs
**1. A second Save is ignored, and the page then says "Your ranking is saved."**
- Input: on a phone, rank Chalk, Moss, Brick from worst to best, and press "Save ranking" while the signal is gone or the server is restarting. While that waits, press "Start over", rank Brick, Moss, Chalk, and press "Save ranking" again. The connection comes back.
- Right answer: Brick, Moss, Chalk is saved, since NOTES.md lets a household change its ranking until closing, and that's the last one that it saved. Failing that, the page mustn't say that it is.
- What it did: the button looked ready, but the second press did nothing. The page said "Your ranking is saved." with Brick on screen as "Worst", while the server had Brick as the best. At closing that was counted, and Brick won. "Not saved yet" does stay on the page, but 1,580 pixels down on a screen of 800. The page does ask before they leave, but someone who just puts the phone away isn't told.

**2. A ranking that was taken back is saved over the one that the page calls saved.**
- Input: Brick, Moss, Chalk is saved. Change it to Chalk, Moss, Brick, and press "Save ranking" while the signal is gone or the server is restarting. Think better of it, and press "Go back to that". Go to "Votes". The connection comes back.
- Right answer: the household keeps Brick, Moss, Chalk, or is told that it's too late to go back.
- What it did: the page showed Brick, Moss, Chalk with "Saved. You can change it until closing.", and let them leave without asking, though "Waiting for the server" was still up. Then it saved Chalk, Moss, Brick. All that the home screen said was "Your ranking is saved."

### For the owner to decide
I saw each of these. An owner could have wanted them, but they could hurt someone.
- **Tapping "Let in" twice can let in two people.** The next person's button moves under the finger, and nothing asks first. A quick double tap is ignored, but two taps 0.7 seconds apart let in both, and either can then read the ranking. "Remove" on a draft's household does the same, and a household that's dropped unnoticed gets no letter.
- **Time that the server is down counts toward the 72 hours.** When it was down from just after a reset until the new closing time had passed, the vote closed as it started again. The household had lost its ranking, and the office had no chance to postpone.
- **A TZ that the machine doesn't know, such as Europe/london, stops every email about a vote,** even a result, which has no time in it. The server starts and sign-up mail works, so only the log shows it. Results went once it was corrected, but by then it was too late for the reminders.
- **Late mail can mislead.** After an outage, someone who had already rejoined and ranked again was told that their ranking was discarded and "You need a new letter", with no date for the reset. An outage with a postponement in it sent two identical reminders together.
- **A relay that hangs up just after taking an email gets it again.** NOTES.md allows a repeat only after a crash. The alternative is to risk losing it.
