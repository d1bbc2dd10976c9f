# What Needs a Recap

A plan for a seminar whose members take turns presenting one long subject. Speakers list the ideas that their talks explain and assume, and everyone marks the weeks that they're away. Each speaker then gets their assumed ideas, ranked by how many listeners won't have heard them, and sees what a recap would do for the later talks. They say how many minutes they have for recaps, and are suggested the set that makes the most of those. The organizer drags the talks into order, and sees what an order would cost before saving it. When a holiday or a strike falls on a coming week, they change its date, and its talk goes with it. Each member gets a list of what to catch up on, to follow the others' talks and to give their own.

The page is in Spanish or English, as the browser asks. [NOTES.md](NOTES.md) has the rules.

## What it can't know
- A talk is *off*, and teaches nobody, when its speaker has marked themselves away in its week, or when its week is coming and they're no longer a member. If a leaver's talk is still on the calendar when its date passes, it counts as given until the organizer corrects that week.
- The weeks before someone is first let in or invited count as missed. Being disabled or sent back to wait changes no week, so whoever returns has to tick the weeks that they missed.
- Whether someone who is away on one date will be on another. So when a week's date is changed, absences stay with the old date, and whoever will miss the new one has to tick it.
- A suggestion counts on the earlier ones being taken, and is the best for its own talk first. Another choice in an early talk might leave the whole term fewer gaps.
- Capitals don't make a different idea, so SL(n) and sl(n) have to be named apart, as in "SL(n) group" and "sl(n) algebra".

## Known faults
- ħ, Ø, ł and đ are taken for h, O, l and d, which can hide a flag.
- A name such as `"Going up" y "going down"` loses its outer quotes.
- Two refusals are in English on the Spanish page. One is for a member who opens People, and the other is for withdrawing an invitation that was just accepted.
- A press can still miss if a refusal's notice brings a scrollbar, or if the weeks change under the Order screen.
- A talk that its speaker deletes drops out of an unsaved order with no notice.

## Starting it
It's written in Stet, and its tests and `stet run --watch` need Node 22.15 or later. `stet test --scripts` needs Python 3 too.

    ADMIN_EMAIL=you@example.com ADMIN_PASSWORD=… stet run --watch    # http://127.0.0.1:8081
    stet prove && stet test

That account is the first organizer. Sign in, put your name in your account, add the weeks, and invite people or let them in as they join. `stet run` prints the mail that it would send. The server also starts with no settings, but then nobody can let anyone in. Organizers can demote or disable each other.

## What's proved
The proofs take Stet's store and libraries on trust, and say nothing of a call that panics. They cover the server and the functions that work out the figures. What a screen sends or shows is only tested.

The rules below rest on these steps, which are also only tested:
- Telling whether two names are the same idea.
- Telling what day it is, and which weeks are the coming ones for a suggestion or a preview.
- Copying a talk's lengths and rulings into the plan, and looking one up.
- Working out how many minutes a talk has used, and how many it has left.

For every change that the server can save (src/state.stet):
- Only its speaker writes, changes or deletes a talk, including its recaps, minutes, lengths and rulings.
- Only a member changes what they've said about their own absences.
- Only an organizer changes the weeks, their talks or the seminar's name.
- Someone who is waiting to be let in changes no talk and no absence.
- Only an organizer saves the day that someone was first let in. It then never changes, unless the person is removed, as when their invitation is withdrawn.
- A change to the weeks or the order changes no talk, and nothing that a member has said about a date.
- A week's talk exists, and a talk that has a week isn't deleted.
- Nobody adds a talk while 100 of theirs wait for a week. Counting them is only tested, and so is that this keeps the plan small enough to open.
- No change makes a talk both explain and assume an idea, or both explain and recap it. An older talk that already does may stay so.

For each call that saves something in the plan, the proofs say what it does if it's accepted. That a valid call is accepted is only tested, unless the rule says when it is.
- Marking a week saves that one answer and keeps all the others. It's accepted from any member, for any week that exists.
- Adding or removing a recap changes just that idea in that talk. Its speaker's request to remove one is always accepted. So is one to add an idea that has a valid name and isn't explained there, up to 40 recaps.
- Proposing, revising or deleting a talk changes no other. What the form sent is saved. A revision keeps the minutes, the lengths, the rulings and each recap that the talk doesn't now explain. Tidying the lists of ideas and dropping their repeats is only tested.
- Setting a talk's minutes, or an idea's length or ruling, changes just that, and drops no recap.
- Taking a suggestion adds each idea that was sent and that the talk doesn't recap yet, or else changes nothing. It's refused if one is explained there or ruled out, or if the talk would be over its time.
- Saving an order gives each coming week just the talk that was sent, and changes no week before today.
- Correcting or removing a week changes no other. Adding weeks adds only open ones, and changes none that's there. Which dates are added is only tested.
- Changing a week's date puts that week, with its talk, on the new date and leaves none on the old. There are as many weeks as before, and every other keeps its date and its talk. Absences stay on their dates, so they don't move with the week.
- A change of date is accepted exactly when an organizer asks, the week hasn't passed and has the talk that was sent, and the date is allowed. That's its own date, or one from today to two years ahead that has no week. A refusal changes nothing, and nor does choosing its own date. Which reason is given is only tested.
- When a role is given, anyone who is already a member, or has a saved day of being let in, keeps their first day. That a newcomer's is the day that they're let in is only tested, and so is finding the right account.

For the plan that's gathered from the saved rows (src/overview.stet), given the accounts and the day:
- Its members are just those who have been let in, aren't disabled and have a saved name.
- It has just the saved weeks, in order, each with its own talk. The talks that wait are just those with no week.
- A member is away in a week if they've said so. If they've said nothing, they're away in just the weeks before their first day, other than those with a talk of theirs.
- A talk is off exactly when its speaker has said that they're away that week, even if they've left since, or its week is coming and they aren't a member.
- Each talk has its saved minutes and ideas, with no idea twice in a list. An idea is spelled one way throughout the plan.

For the functions that work out the figures, given a plan (share/):
- The listeners counted as not having heard an idea are exactly those who attend no earlier talk that explains or recaps it and isn't off.
- An assumed idea is flagged exactly when no earlier talk that isn't off explains it. The talks that are named as the reason are just the earlier ones that explain it and are off.
- Every other assumed idea is ranked, with the most missed first and ties in the speaker's order.
- The marks for a cell of the Ideas grid have a flag exactly when the idea is flagged for that talk's page. Flag or no flag, they say if the talk explains or recaps the idea, or would but is off. The count of listeners in a cell is only tested.
- A recap's effect is worked out for every later talk that assumes the idea. It reaches exactly those of that talk's listeners who are there for the recap and wouldn't otherwise have heard the idea. An off talk's recap reaches nobody.
- Each coming talk that isn't off gets one suggestion, which may be empty. It has only ideas that qualify (see NOTES.md), and fits the minutes that the talk has left.
- No other set that qualifies and fits is better, counting the earlier suggestions as taken. Better means closing more of that talk's gaps, then more later ones, and then taking fewer minutes. A gap is one listener meeting one idea that they haven't heard, with no recap, and a recap is credited with just those that adding it would close. That each is counted once, the last tie-break and the order of a set are only tested.
- A catch-up list has just the ideas that were explained earlier, and that the member won't have heard before a coming talk in which they need them. As a listener, they need what a talk assumes with no recap. As a speaker, they need what their own talk assumes or recaps, unless it's off. What an off talk explains or recaps counts for nothing here.
- A catch-up list has each idea once, for the first talk that needs it, and points to an earlier talk that explains it and that the member misses.
- Moving a talk keeps the others in order. Adding one puts it in once. No other talk loses its week to it, except that the last does if no week is open.
- A preview of an order keeps the past and the absences, gives each coming week the order's talk, and leaves every other talk waiting.

Someone who is waiting to be let in is refused the plan. No reply that they get to a call listed in src/privacy.stet, even a refusal, tells them anything that's saved but their own name. That leaves out signing in, passwords, the organizer's calls about people, and how long a reply takes.

## What's checked as it runs
The store refuses any change that gives a talk two weeks, or in which anyone but an organizer gives a role. Neither is proved.

## What's only tested
- That the other valid calls are accepted, that a preview equals the plan that saving gives, and the totals of gaps. src/overview.tests plays made-up terms on the server and on a plain model, and compares these.
- That taking the suggestions in date order leaves exactly the gaps that were promised. share/suggestions.tests does so on made-up terms, and compares each suggestion with trying every set.
- That an untaken suggestion teaches nobody. None is saved, and nothing that works out a ranking, a gap or a catch-up list is given one.
- That no series of changes to an account moves the weeks that its member missed. src/first_day.tests draws them. The compiler does check that only one function gives a role.
- Where a typed, pasted or corrected name ends, which names are the same idea, what day it is, the names that the plan shows for speakers and the seminar, and the lines that hand the accounts and the day to the proved code.
- All that the screens draw, and the recaps offered for others' sake. Page tests compare these with a term that was worked out by hand. They also check that a talk's form loses nothing that's entered, that its errors in Spanish have no English field names, and that the keyboard reaches the tooltips.
- That the People screen shows names and addresses whole, that an order which is changed during a save is kept, and that a reply doesn't lose a click. src/people_screen.tests, order_screen.tests and presses.tests draw the names, the steps and the timings. Layout and touch are only tried in Chromium.
- That visitors see nothing, that only organizers see email addresses or disable people, and that no request gets a 500. The compiler does check that only one function opens the saved absences, and that the app never gives itself leave to change an account without a staff caller.
- Stale screens, people acting at once, lost replies, crashes and restarts.
- A full year, of 52 weeks, 25 members and 80 talks with 40 ideas in each list. src/full_year.tests checks its figures, suggestions and screens, and test/largest_plan.py runs it through the built server. slow/every_length.sh, which the gate leaves out, adds 100 lengths to each talk.

The Spanish hasn't been read by a native speaker.

## Reading the code
- share/ has the reasoning, as plain functions that run in the page. Begin with hearing.stet, briefing.stet and recaps.stet. suggestions.stet goes through the term, and packing.stet chooses each talk's set.
- src/ is the server. state.stet has the data and its rules, and access.stet says who may see and do what. Its .tests files also hold the page's tests.
- site/src/ has a file for each screen, with its words in a table at the end. site/catalogs/es.json translates them, and `stet build` lists any that are missing. presses.stet holds a screen still while a control is pressed.

Of Stet's parts, the page uses the look, data_table, sortable, Combobox, drafts, dialog, toasts, tooltips, avatar and icons. The lists of weeks, people, a talk's ranked ideas and its suggestion aren't data tables, since they have one meaningful order and no columns to compare. MultiSelect was left because it ends a name at every comma, even in Tor(M, N). Tabs were left because each screen needs its own address.

## Putting it online
Stet's pages are experimental.

For a hosting service, run `stet release --verify --target x86_64-linux-gnu` and then `stet deploy docker`, which adds a Dockerfile and out/backup. Ship everything in out/, and give it these settings. `stet doc DEPLOY BACKUPS` has the rest.
- HOST=0.0.0.0 serves other machines, and PORT is 8080 by default. HOSTS lists the names that people call it by, separated by commas, such as notes.example.com or a router's nas.lan or nas.fritz.box. The server refuses any other, apart from an address or a local name such as localhost.
- STET_BEHIND_PROXY=https says that a proxy in front of it handles TLS. With no proxy, as on a local network, set it to `none`. Passwords and cookies then travel unencrypted.
- DATA is the folder that it saves in, which has to be on a disk that lasts. After the first start, set DATA_THERE=1, so that it won't start empty if that disk is missing. Back it up with `out/backup --from FOLDER --to NEW_FOLDER`, and never with cp.
- ADMIN_EMAIL and ADMIN_PASSWORD add the first organizer. Use an address that's yours, since its mail can reset the password. If no organizer can sign in, a new address adds another.
- SMTP is the mail relay's HOST:PORT, and SMTP_LOGIN is user:password@HOST if it needs a login. MAIL_FROM is the sender's address, and SITE_URL is where a mail's links lead.
