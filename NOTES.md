# Notes

## Open questions

None.

## Rules that always hold

Who may see and do what:

- A visitor, or someone who has joined and is waiting to be let in, sees nothing of the seminar and changes nothing in it.
- A member sees the whole plan: every talk, and who is away in each week.
- Only its speaker writes, changes or deletes a talk, including its recaps, minutes, lengths and rulings. The organizer can't.
- Only a member says whether they themselves are away. The organizer can't.
- Only an organizer sets the weeks, changes their dates, orders the talks, names the seminar and lets people in.

What the plan says:

- A listener knows an idea only after attending an earlier talk that explains or recaps it, and nobody learns anything from a talk that's off.
- A talk is off when its speaker has marked themselves away in its week, past or coming, or when its week is coming and its speaker is no longer a member. Someone's leaving doesn't change which of their past talks count.
- A talk's listeners are the members who are there that week, apart from its speaker. The organizer listens like any other.
- A speaker's own preparation isn't a gap. So they may be suggested an idea that they missed themselves, which goes on their catch-up list once they take it.
- A speaker's assumed ideas are ranked by how many of their listeners won't have heard them, most first.
- An assumed idea that no earlier talk explains, other than one that's off, is flagged, and listed apart from the ranking. A recap teaches those who hear it, but doesn't clear the flag.
- The Ideas grid flags just what the talks' own pages flag. A flagged cell still shows that the idea is recapped there, or that the talk is off.
- A recap helps only later talks, and only those of their listeners who were there for it. It never leaves anyone worse off.
- An off talk's recap closes only that talk's own gaps. It takes nothing off a catch-up list.
- A newcomer missed the weeks before the day that they were first let in or invited, unless they spoke then or untick them. Those who were let in before that day was recorded count from the day that their account was made. If they were waiting again by then, that takes a saved talk or absence, or an open invitation, to show that they'd been in.
- Once someone has been let in, nothing that an organizer does to their account changes which weeks they count as having missed.
- A week has at most one talk, and a talk has at most one week.
- No change to the order or the weeks loses a talk, or changes what a member said about a date.
- Changing a week's date leaves as many weeks as there were. That week keeps its talk, none is left on the old date, and every other week keeps its date and its talk.
- Absences don't move with a week whose date is changed.
- A change of date that's refused changes nothing.

What's suggested:

- Each coming talk that isn't off is suggested a set of recaps, which may be empty. They're worked out in date order, as though the earlier ones were taken.
- An idea qualifies, assumed or not, if an earlier talk that isn't off explains it, and this one doesn't explain it, recap it or rule it out.
- A suggestion fits the minutes that the talk's own recaps leave, so it never takes a talk over its time.
- Of the qualifying sets that fit, it's the one that closes the most gaps in its own talk, then the most in later talks, and then takes the fewest minutes. If two still tie, it's the one with the earliest idea that the other lacks, in the order that the earlier talks explain them.
- If speakers take their suggestions in date order, and nothing else changes, the term has exactly the gaps that were promised.
- A suggestion that isn't taken teaches nobody. It changes no ranking, gap or catch-up list.

What the screens do:

- What someone does on a screen takes effect, stays there to be saved, or is refused with a reason. It never vanishes unannounced.
- Correcting a name leaves one name, unless the speaker adds something that ends it.

## Other rules that a user would notice

- A week is known by its date, and becomes past at midnight in Buenos Aires.
- An absence belongs to a date, so it stays put when the talks are reordered or a week's date is changed, and comes back if that date has a week again. So a talk that was off because its speaker was away is on again on its new date. The organizer is shown who marked the old one.
- A coming week, open or not, can be changed to any date that has no week, from today through the same day two years on. From February 29, that's the 28th. Choosing the date that it has changes nothing and isn't an error, however far ahead that is.
- A change of date is refused if the week has passed, or if its date no longer has a week with the talk that the organizer saw when they pressed the button. An open week that has taken another open week's date counts as the same one.
- A change to the order that's made while a save is on its way stays as an unsaved order. Discard goes back to the order that was last saved or sent, and an order that can't be saved stays. If someone else changes the weeks, an unsaved order is dropped with a notice.
- Reordering never moves a past talk. The organizer corrects a past week by itself, as when a talk didn't take place.
- Members can still correct their past absences, and speakers what their past talks covered.
- A talk with no week teaches nobody, and has no ranking yet. Such talks are listed in the order that they were proposed. Their recaps are listed too, with no button to remove one.
- A talk that has a week can't be deleted, since later talks may rest on it. The organizer takes it off the calendar first.
- "Add weeks" offers the date a week after the last, even if that one was moved to another weekday.
- The plan and the catch-up lists give dates without their year.
- Removing a week sends its talk back to wait for another.
- A talk that's off keeps its week, its lists, and its own ranking and gaps. It's marked on the plan, the Ideas grid and its own page, even once it's past, and is named wherever it's the only reason why an idea is flagged. It counts again as soon as the cause is gone. What it assumes still goes on its listeners' catch-up lists, and is still offered to earlier speakers.
- Two names are the same idea if they differ only in capitals, accents or spacing. That includes a space that's left out, as in "GL(n,k)". The accents are those of à, á, ä, ő and ç. Any other mark, such as a bar, a tilde or a hat, makes another idea, so "k̄" isn't "k", and "Čech" isn't "Cech".
- A list that has one idea twice keeps the first spelling, and a speaker can rename an idea that others use. Neither gets a warning.
- In a list of ideas, typed or pasted, a comma or a semicolon ends a name unless it's inside round brackets, square brackets, braces or double quotes. Any closing bracket closes the latest open one, and a bracket in quotes counts for nothing. Nor do curly quotes or angle brackets. A tab ends a name unless it's in quotes. Enter, a line break or leaving the field or the page always does. With no name typed, Enter only adds a suggestion that the speaker has moved to.
- While a name is corrected, the commas and semicolons that it had stay part of it, even if the brackets round them are deleted. One that's typed or pasted follows the rule above.
- A talk can't both explain and assume an idea, or both explain and recap it. It may recap one that it doesn't assume, and is offered the three that would help later talks most.
- Ideas that tie in the ranking stay in the speaker's order. A talk's own recap doesn't change its ranking.
- A talk has 0 to 30 whole minutes for recaps, 10 unless its speaker says otherwise. A recap takes 1 to 30, or else 5.
- Lengths and rulings belong to one talk, and outlast removing a recap and editing or moving the talk. A talk keeps them for up to 100 ideas. An idea that's back at 5 minutes and isn't ruled out doesn't count toward those.
- A ruling only keeps an idea out of that talk's suggestions. It's still ranked or offered, and can be recapped by hand.
- Adding a recap by hand, or changing the minutes or a length, may take a talk over its time. Members see by how much, and nothing is dropped.
- Taking a suggestion adds just the recaps that were shown when its button went down, and one that's there already counts once. If the talk would then be over its time, or one of them is explained there or ruled out, none is added, and the speaker is told why.
- The later gaps that a suggestion closes include those of a talk that's off, as the term's total does.
- A member's catch-up list has the ideas that were explained earlier and that they won't have heard, if a coming talk that they listen to assumes them with no recap, or if their own assumes or recaps them and isn't off. Each is listed once, for its earliest date.
- Of the later talks that a recap would help, the nearest three are shown, and the rest on request. Any that recaps the idea already is marked.
- A talk lists at most 40 ideas of each kind, and a speaker can't propose another while 100 of theirs wait for a week. Weeks are added from a date within two years of today.
- While the mouse, a finger or the space bar holds a control down, the screen waits to show what the server sends, so the click acts on what was shown when it began. The Order screen doesn't wait to show a change to the weeks.
- An error calls a field by its label on the screen, or doesn't name it.
- What's entered in a talk's form stays on that device, for that account, until it's saved or cancelled. If they've saved the same part elsewhere since, "Keep mine" replaces that without showing it.
- The People screen shows every name and address whole, from 360 pixels up. A word or an address breaks only if it's too long for a line of its own.
- Someone who is invited counts as a listener at once, even of a talk that was given earlier that day, and keeps their role if they're invited again.
- A withdrawn invitation is forgotten. Someone who is invited again afterward is a newcomer, and missed the weeks before the new invitation.
- Someone who is disabled, or sent back to wait, stops counting. Their talks stay, and a coming one is off, whichever week it's moved to. One with no week isn't marked, and nobody else can delete it.
