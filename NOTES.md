# Notes

README.md lists the known faults, which are the only exceptions to these rules.

## Open questions

None.

## Rules that always hold

Who may see and do what:

- A visitor, or someone who has joined and is waiting to be let in, sees nothing of the seminar and changes nothing in it.
- A member sees the whole plan: every talk, and who is away in each week.
- Only its speaker writes, changes or deletes a talk, including its recaps, minutes, lengths and rulings. The organizer can't.
- Only a member says whether they themselves are away. The organizer can't.
- Only an organizer sets the weeks, changes their dates, orders the talks, names the seminar and lets people in.

The calendar:

- A week has at most one talk, and a talk has at most one week. No change to the order or the weeks loses a talk.
- An absence belongs to its date. No change to the order or the weeks moves or erases one, so it's still there if that date has a week again.
- Changing a week's date moves that week and its talk, and no other. None is left on the old date, and a refusal changes nothing.
- A newcomer missed the weeks before the day that they were first let in or invited, unless they spoke then or untick them. Nothing that an organizer later does to their account changes those weeks.

What the plan says:

- A talk's listeners are the members who are there that week, apart from its speaker. The organizer listens like any other.
- A listener knows an idea only after attending an earlier talk that explains or recaps it and isn't off.
- A speaker's assumed ideas are ranked by how many of their listeners won't have heard them, most first.
- An assumed idea is flagged, and listed apart from the ranking, unless an earlier talk that isn't off explains it. A recap doesn't clear the flag. The Ideas grid flags just the same ideas, and still shows there that one is recapped or that its talk is off.
- A recap helps a later talk only through those of its listeners who were there for it. It never leaves anyone worse off.
- A speaker's own preparation isn't a gap. So they may be suggested an idea that they missed themselves.

A talk that's off:

- A talk is off while its speaker is marked as away in its week, past or coming, or while its week is coming and its speaker is no longer a member. Someone's leaving doesn't change which of their past talks count.
- It teaches nobody, and gets no suggestion. Its recaps close only its own gaps, and take nothing off a catch-up list.
- It keeps its week, its lists, its ranking and its gaps. So what it assumes still counts in the term's total, in earlier talks' offers and suggestions, and on its listeners' catch-up lists.
- It's marked on the plan, the Ideas grid and its own page, and is named wherever it's the only reason why an idea is flagged.

What's suggested:

- Each coming talk that isn't off is suggested a set of recaps, which may be empty. They're worked out in date order, as though the earlier ones were taken.
- An idea qualifies, assumed or not, if an earlier talk that isn't off explains it, and this one doesn't explain it, recap it or rule it out.
- A suggestion fits the minutes that the talk's own recaps leave, so it never takes a talk over its time.
- Of the qualifying sets that fit, it's the one that closes the most gaps in its own talk, then the most in later talks, and then takes the fewest minutes. If two still tie, it's the one with the earliest idea that the other lacks, in the order that the earlier talks explain them.
- If speakers take their suggestions in date order, and nothing else changes, the term has exactly the gaps that were promised.
- A suggestion that isn't taken teaches nobody. It changes no ranking, gap or catch-up list.

What the screens do:

- What someone does on a screen takes effect, stays there to be saved, or is refused with a reason. It never vanishes unannounced.
- Correcting a name leaves one name, unless the speaker adds something that ends it. The commas and semicolons that it had stay part of it, even if the brackets round them are deleted.

## Other rules that a user would notice

Weeks and the order:

- A week is known by its date, and becomes past at midnight in Buenos Aires.
- Weeks are added from a date up to 732 days before or after today. The form offers the date a week after the last.
- A coming week, open or not, can be changed to any date that has no week, from today through the same day two years on. From February 29, that's the 28th. Choosing the date that it has changes nothing and isn't an error, however far ahead that is. The organizer is shown who is away on the old date.
- A change of date is refused if the week has passed, or if its date no longer has a week with the talk that the organizer saw when they pressed the button. An open week that has taken another open week's date counts as the same one.
- A change to the order that's made while a save is on its way stays as an unsaved order. Discard goes back to the order that was last saved or sent, and an order that can't be saved stays. If someone else changes the weeks, an unsaved order is dropped with a notice.
- Reordering never moves a past talk. The organizer corrects a past week by itself, members can still correct their past absences, and speakers what their past talks covered.
- A talk with no week teaches nobody, and has no ranking yet. Such talks are listed in the order that they were proposed. Removing a week sends its talk back among them.
- A talk that has a week can't be deleted until the organizer takes it off the calendar.

Talks and ideas:

- A talk lists at most 40 ideas of each kind, and a speaker can't propose another while 100 of theirs wait for a week.
- Two names are the same idea if they differ only in capitals, accents or spacing, and a list that has both keeps the first. That includes a space that's left out, as in "GL(n,k)". The accents are those of à, á, ä, ő and ç. Any other mark, such as a bar, a tilde or a hat, makes another idea, so "k̄" isn't "k", and "Čech" isn't "Cech".
- In a list of ideas, typed or pasted, a comma or a semicolon ends a name unless it's inside round brackets, square brackets, braces or straight double quotes. Any closing bracket closes the latest open one, and a bracket in quotes counts for nothing. A tab ends a name unless it's in quotes. Enter, a line break or leaving the field or the page always does. With no name typed, Enter only adds an option that the speaker has moved to.
- A talk can't both explain and assume an idea, or both explain and recap it. It may recap one that it doesn't assume, and is offered the three that would help later talks most.
- Ideas that tie in the ranking stay in the speaker's order. A talk's own recap doesn't change its ranking.
- Of the later talks that a recap would help, the nearest three are shown, and the rest on request. Any that recaps the idea already is marked.
- A member's catch-up list has the ideas that were explained earlier and that they won't have heard, if a coming talk that they listen to assumes them with no recap, or if their own assumes or recaps them and isn't off. Each is listed once, for its earliest date.

Time for recaps:

- A talk has 0 to 30 whole minutes for recaps, 10 unless its speaker says otherwise. A recap takes 1 to 30, or else 5.
- Lengths and rulings belong to one talk, and outlast removing a recap and editing or moving the talk. A talk keeps them for up to 100 ideas. An idea that's back at 5 minutes and isn't ruled out doesn't count toward those.
- A ruling only keeps an idea out of that talk's suggestions. It's still ranked or offered, and can be recapped by hand.
- Adding a recap by hand, or changing the minutes or a length, may take a talk over its time. Members see by how much, and nothing is dropped.
- Taking a suggestion adds just the recaps that were shown when its button went down, and one that's there already counts once. If the talk would then be over its time, or one of them is explained there or ruled out, none is added, and the speaker is told why.

People:

- Someone who is invited counts as a listener at once, and keeps their role if they're invited again. A withdrawn invitation is forgotten, so a later one makes them a newcomer.
- Someone who is disabled, or sent back to wait, stops counting. Their talks stay.
- Those who were let in before that day was recorded count from the day that their account was made. If they were waiting again by then, that takes a saved talk or absence, or an open invitation, to show that they'd been in.

Screens:

- While the mouse, a finger or the space bar holds a control down, the screen waits to show what the server sends, so the click acts on what was shown when it began.
- An error calls a field by its label on the screen, or doesn't name it.
- What's entered in a talk's form stays on that device, for that account, until it's saved or cancelled.
- The People screen shows every name and address whole, from 360 pixels up. A word or an address breaks only if it's too long for a line of its own.
