# Reviews

## 9 January 2027, of 04f876d
Two small bugs. I found no wrong count, lost ranking or panic.

### What I tried
All of it was on the built server, with Chromium and a mail relay of my own.
- 45 random votes against a separate count in exact fractions, up to 12 schemes and 500 rankings of 1,000 households. The winner, the runner-up, the timeline's figures and the emails all agreed, and each notice took one sheet.
- Strangers and visitors, two housemates saving, 200 saves racing the closing time, a reset with the ranking screen open, and a closing with letters on screen.
- Killing the server during a save and in mid-mailing (nothing lost, and one email repeated, as NOTES.md allows). A relay that refuses up to half of the addresses, which held the rest up by 6 seconds at most.
- Odd names and ranges, 999 households added during voting, 24 awkward letters, and a letter's time in 15 browser languages.
- Not tried: another browser, an upgrade from an earlier build, or waiting out the 72 hours and the three days of retries.

### Bugs
**1. A letter's link doesn't bring its code once something has been typed in the code box.**
- Input: signed in, enter a letter's link with its last character missing, as someone copying it from paper might. Press "Join my household", and be refused. Type another wrong code in the box, and be refused again. Then enter the right link, `/join#CODE`, in the same tab, and press "Join my household".
- Right answer: they join. NOTES.md says that with a letter's link they "needn't type the code".
- What it did: the box kept the wrong code, and the page said "We don't know that code. Check it against your letter.", though the address was exactly the letter's. Reloading put the right code in.

**2. An office account can be let into a household after closing.**
- Input: Ann joins Flat 1 and ranks. Ed uses the same code, and waits. The vote closes, and an admin makes Ed a manager. Ann opens the vote, which still says that Ed asks to join, and presses "Let in".
- Right answer: Ed isn't let in. NOTES.md's rules that always hold have "An office account never joins a household", and README.md called that proved.
- What it did: it let him in. The office's list gives Flat 1's residents as Ann and Ed. He can't read the ranking while he's a manager, and can once he's demoted.

### For the owner to decide
I saw each of these. They look deliberate, but could hurt someone.
- **A vote with one or two rankings and over two schemes has no runner-up,** though the ticket asks for one. If its winning paint is discontinued, the office has no timeline to go by either. This is the open question in NOTES.md.
- **Three rankings may hide little.** When three agree, the timeline gives their whole order, and the office's list says whose it is. When two neighbors compare theirs, its first round tells them the third household's worst scheme.
- **The office can keep a household from ranking by leaving its only resident disabled.** That goes on the record and gives 72 hours, but no email is sent, and anyone else who uses the code waits with nobody to let them in. README.md doesn't list this among the things that the office is trusted with.
- **Anyone who is let in can remove the person who let them in,** and keep the household and its ranking. No email is sent, and nothing is recorded.
- **After closing, whoever first uses an unused code keeps that household.** If it's the wrong person, its real residents can't see the result unless that person lets them in, since a reset is refused by then.
- **Whoever can read the site's outgoing mail can read a ranking,** by asking for a resident's password reset and following the link. Nothing is recorded. That matters if the office runs the relay.
- The owner has already accepted that someone in the office can use a code from a personal account, and disable someone who hasn't joined. Both still work, with nothing on the record.
