# Notes

## Rules that always hold
The points under a rule say how the program keeps it today.

Who sees and does what:
- A visitor sees only how the method works. Someone with an account sees no vote until they're in one of its households.
- A resident sees their vote's schemes, tie order, turnout, record and result, and their own household's people and ranking.
- Only the office (managers and admins) sets up, opens, closes or changes a vote or its list of households, except that a vote closes by itself on time. It sees each household's code, who has joined it and whether it has ranked, but never a ranking.
- An office account never joins a household, ranks or lets anyone in.
  - A manager who lives in the block uses a personal account.
  - Nobody is given an office role while they're in a household that's voting, or waiting to be. After closing they can be, and then see that vote as the office does. If they were waiting, they can't be let in until they're demoted, and a resident who tries is told why.

Households:
- Nobody is in two households of one vote.
- Nobody is put in a household without asking with its code, or gets into one that has residents unless one of them chooses that person and lets them in.
- Only a housemate or a reset puts a resident out.
- A second tap on the same spot within a second never lets in, turns away or removes another person or household.
  - Each of those asks first, by name, as do giving up a wait and deleting an invitation. The People screen's list ignores taps for a second after a question.

Rankings:
- Each household has at most one ranking, which lists every scheme exactly once. Only its own residents can read or save it.
- No ranking is saved before voting opens, or at or after the closing time.
- A ranking is only discarded when the office resets its household, and whoever joins next never sees it.
- When the page says that a ranking is saved, it's the one on screen, and no earlier press of Save there will replace it.
  - The last ranking that Save was pressed on is the one that's saved. With no signal or no server, it waits for as long as the page stays open, and the page says that it's on its way and can't be taken back.
  - If a save is refused, the reason appears in view. If the page can't learn what became of one, it calls nothing saved until the next is answered.
  - The page asks before anyone leaves a ranking that isn't saved, or a save that's waiting.
- A housemate's ranking is never overwritten unseen.
  - A save that would do so is refused once, and the change is shown.
- With fewer than three rankings, nobody outside a household learns more of its ranking than the winner tells them.
  - With one or two, everyone gets only the winner, the turnout and a sentence on why. No timeline, replay, points left or word of a tie is shown or sent, even to the office. Nor is a runner-up, unless there are just two schemes.
  - The ranking screen explains this, and warns that a result can still give something away.

The count:
- Every scheme starts with the same stock of support, and each household wears away its most disliked survivor, all at the same rate.
- All households that ranked spend exactly the same amount of veto, and no fraction is lost.
- Schemes that run out together leave together.
- The last survivor wins. If the last ones run out together, the earliest of them in the tie order wins.
- A vote that nobody ranked in has no winner, and no runner-up.
  - Its page, its notice and its email say "Nobody ranked, so no scheme was chosen."
- The runner-up is the scheme, other than the winner, that lasted longest in the same count. Of several that lasted equally long, it's the earliest in the tie order. The result's page, the home screen, the notice and the email never disagree about it, the office can't swap it with the winner, and the site never says that the block will be painted in it.
  - The result's page and the notice name it below the winner, and less prominently, with its four paints and their values. If the tie order picked it, they say so, in words that can't be taken to be about the winner.

Fair play:
- The tie order is drawn before any ranking can be saved. From then on, neither it nor the schemes change.
- A result is the count of its vote's rankings, each taken once.
- The office can only close early once at least half of the households have ranked.
- No vote closes within 72 hours of an addition, a reset, or the disabling or restoring of one of its residents, made while it was open.
  - The office is told of the delay before it acts. If less than 72 hours are left, the closing time moves to exactly 72 hours after the act. That goes on the record as a postponement, after the act, and once for households that are added together.
  - Until the 72 hours are over, the manager is told from when closing early is allowed.
  - Nothing else starts a wait, and nor does an act that's refused or isn't recorded.
- A closed vote and its result never change, and no vote is ever deleted.
- Whatever the office does to the households, their residents' accounts or the closing time during voting goes on a record that residents see. Each entry says what was done, to which household and when, and is never rewritten.
  - Disabling or restoring a resident goes on the record of each vote that they could rank in, under their household's name.

Letters, notices and email:
- A letter carries its own household's current code and no other, and only the office can get one.
- No email or notice carries a household's code or ranking, or more of the count than the result's page shows.
- A reminder or a result goes only to someone who is a resident of that vote when it's sent.
- No email about a vote goes to someone who is disabled, or has only waited to be let in.
- Mail, working or not, never delays or undoes a ranking, a reset or a closing.

## Other rules
Running a vote:
- A vote has 2 to 12 schemes and 1 to 1,000 households. Within a vote, no two schemes or households share a name, ignoring case, kinds of space and characters that aren't drawn.
- The closing time is in the future and at most a year away. It can be postponed, but not brought forward.
- Opening is refused once if a colleague has changed the draft's details, schemes or households since the manager was shown them. So is closing early, if anything new has gone on the record.
- A code works once voting has opened, and still works after closing, to see the result. A household has room for 10 people, counting those who wait.
- A disabled resident's ranking still counts. Someone who is waiting can't be let in while they're disabled.

On screen:
- The home screen gives each vote its stage, its closing time and turnout once it has opened, and its winner once it has one, followed by any runner-up.
- While a resident ranks, the current question, how many are left to place, Save, and word of any unsaved change or waiting save stay in view.
- Points are shown to one decimal place, with halves rounded up, and the result says so. An amount that's above zero and would round to 0.0 reads "less than 0.1". One switch shows the exact figures, in the replay too.

On paper:
- While voting is open, the office can print letters for all households, those that haven't ranked, or any that it picks. They come in the order that the households were listed, however the table is sorted.
- A letter is one A4 sheet, with none of the site's menus. It gives the building, the household, the office's message, each scheme's name and four paints, how to take part, the closing time, the code, and a link that carries the code. A message with too many lines for the sheet is run together.
- A letter's link leads to a page that names the site, and tells a visitor to create an account or sign in. They then needn't type the code. Entering a link replaces whatever was in the code box, and they can type over it.
- Anyone who can see a result can print a notice on one A4 sheet. It gives the building, the winner's picture and paints with their values, any runner-up, the turnout and when voting closed. Where the result has a timeline, it adds the order in which the schemes ran out, and whether the tie order decided the winner. It names no household or person.
- Times name their zone, which is the browser's on paper and the server's in email. Their seconds are dropped, and never rounded up.

In email:
- Whenever an open vote's time left falls to 48 hours, each resident of a household that hasn't ranked is reminded of the building, their household and the closing time, with a link. So a closing time that moves to over 48 hours away brings another reminder, and a vote that opens with 48 hours or less has none. If the server was down then, they go when it's back.
- Each resident whom a reset removes is told of it, that any ranking was discarded, that they need a new letter, and when voting now closes.
- When a vote closes, each resident is sent the winner, any runner-up, the turnout and a link.
- One switch on the account screen turns reminders and results off, and on again, and those emails say so. Word of a reset always goes.
- Each email is addressed to one person and sent once, though a crash in mid-send may repeat it.
- Mail that can't be sent, or that the relay refuses, is tried again for three days, across restarts. Who qualifies is checked again as it goes. A late reminder is dropped once the household has ranked or voting has closed. Otherwise it gives the current closing time, as late word of a reset does.
