# What Needs a Recap

This is a web app for a seminar whose members take turns presenting one long subject. It tells each speaker what to go over again, given who missed which week.

Speakers list the ideas that their talks explain and assume, and everyone marks the weeks that they're away. Each speaker then sees their assumed ideas, ranked by how many listeners won't have heard them, and is suggested the recaps that make the most of their minutes. The organizer sets the weeks and drags the talks into order, and sees what an order would cost before saving it. Each member gets a list of what to catch up on.

A *gap* is one listener meeting one idea that they haven't heard, with no recap. A talk is *off*, and teaches nobody, if its speaker has marked themselves away that week, or if its week is coming and they're no longer a member. [NOTES.md](NOTES.md) has the rules.

## Trying it
The app is written in Stet, and its tests and `stet run --watch` need Node 22.15 or later. Run this in a fresh checkout, and leave it running. It saves in the folder data/.

    ADMIN_EMAIL=admin@example.com ADMIN_PASSWORD=a-password stet run

1. Open <http://127.0.0.1:8080/?lang=en>, and sign in with that address and password. You're the first organizer. Without `?lang=en`, the page is in Spanish or English, as the browser asks.
2. On **Weeks**, set "Number of weeks" to 3, and press **Add**.
3. On **People**, invite Ana at ana@example.com, and Beto at beto@example.com. They count as listeners at once. No mail is sent, and the terminal prints a link for each of them.
4. For each of these talks, go to **Plan**, press **Propose a talk**, fill in the form and press **Propose**.

   | Title | Ideas it explains | Ideas it assumes |
   |-|-|-|
   | Rings | Ideal | |
   | Modules | Module | |
   | Localization | | Module, Ideal, Universal property |

5. On **Order**, press the calendar button beside Rings, then Modules and then Localization, which gives each the first open week. Press **Save order**.
6. Open Ana's link in a private window, choose a password, and sign in as ana@example.com. Tick "I’ll be away" beside Rings.
7. Back in your own window, go to **Plan** and open Localization.

Its page ranks the ideas that it assumes, and flags apart the one that no earlier talk explains.

| Under | Idea | It says |
|-|-|-|
| What needs a recap | Ideal | 1 of 2 won’t have heard it (Ana) |
| | Module | Nobody has missed it |
| Nobody has explained these yet | Universal property | 2 of 2 won’t have heard it |

Beside Ideal it also says "A recap of it is suggested for “Modules”", since Ana will be there that week.

## What it can't know
- If a leaver's talk is still on the calendar when its date passes, it counts as given until the organizer corrects that week.
- Being disabled or sent back to wait changes no week, so whoever returns has to tick the weeks that they missed.
- When a week's date is changed, whoever will miss the new date has to tick it.
- A suggestion counts on the earlier ones being taken, and is the best for its own talk first. Another choice in an early talk might leave the whole term fewer gaps.
- Capitals don't make a different idea, so SL(n) and sl(n) have to be named apart, as in "SL(n) group" and "sl(n) algebra".

## Known faults
- ħ, Ø, ł and đ are taken for h, O, l and d, which can hide a flag.
- A name such as `"Going up" y "going down"` loses its outer quotes.
- Two refusals are in English on the Spanish page. One is for a member who opens People, and the other is for withdrawing an invitation that was just accepted.
- A press can still miss if a refusal's notice brings a scrollbar, or if the weeks change under the Order screen.
- A talk that its speaker deletes drops out of an unsaved order with no notice.

## What's proved
`stet prove` proves the rules below, and the claims in the code give their exact terms. The proofs take Stet's store and libraries on trust, and say nothing of a call that panics. They also rest on the steps that the next section lists first.

- **Who may change what.** Only its speaker changes a talk, only a member changes their own absences, and only an organizer changes the weeks, the order or the seminar's name. Someone who is waiting to be let in changes no talk and no absence.
- **Who may see the plan.** Someone who is waiting is refused it. No reply that they get to a call listed in src/privacy.stet tells them anything that's saved but their own name. That leaves out signing in, passwords, the organizer's calls about people, and how long a reply takes.
- **What's saved.** A change to the weeks changes no talk and no absence, and a week's talk always exists. Saving a talk or an absence changes no other, and nor does correcting, removing or moving a week. Saving an order changes no past week, and taking a suggestion never puts a talk over its time. Once the day that someone was let in is saved, it never changes unless they're removed.
- **The plan that the screens are sent.** It has just the saved weeks and talks, with each idea spelled one way. A member is away if they've said so. If they've said nothing, they're away in just the weeks before their first day, other than those with a talk of theirs. A talk is off exactly as described at the top of this page.
- **The ranking.** The listeners who count as not having heard an idea are exactly those who attend no earlier talk that explains or recaps it and isn't off. An assumed idea is flagged exactly when no earlier talk that isn't off explains it, and the Ideas grid is given the same flags. The others are ranked with the most missed first.
- **Recaps.** A recap reaches exactly those of a later talk's listeners who are there for it and wouldn't otherwise have heard the idea, or nobody if its talk is off. A suggestion has only ideas that qualify, and fits the minutes that are left. No other such set closes more gaps in its own talk, or as many and more later ones, or the same in fewer minutes.
- **Catch-up lists.** A list has just the ideas that were explained earlier and that its member will need without having heard them. Each is there once, for the first talk that needs it.
- **Trying an order.** Moving a talk keeps the others in order. A preview keeps the past and the absences, and loses no talk.

Two more rules aren't proved, but are checked on every change: a talk has at most one week, and only an organizer gives a role.

## What's only tested
`stet test` runs the tests. With `--scripts` it also tries the built server, which needs Python 3.

- The proofs rest on some steps that are only tested. Those tell whether two names are the same idea, what day it is and which weeks are coming. They also copy and look up a talk's lengths and rulings, add up its minutes, and hand the accounts and the day to the proved code.
- It's only tested that most valid calls are accepted, that a preview equals the plan that saving gives, and that the totals of gaps are right. src/overview.tests plays made-up terms on the server and on a plain model, and compares them.
- It's only tested that a suggestion counts each gap once, how its last tie is broken, that taking the suggestions leaves the promised gaps, and that an untaken one teaches nobody. share/suggestions.tests compares each suggestion with trying every set.
- Everything that a screen shows or sends is only tested, mostly against a term that was worked out by hand. That includes the example above, the counts in the Ideas grid, the recaps that are offered for others' sake, and where a typed name ends. Layout and touch are only tried in Chromium.
- So are which dates "Add weeks" adds, how a list of ideas is tidied, which reason a refusal gives, and counting a speaker's waiting talks. So is that a newcomer's first day is the day that they're let in, and that no series of changes to their account moves it.
- It's only tested that visitors see nothing, that only organizers see email addresses or disable people, and that no request gets a 500. The same goes for stale screens, people acting at once, lost replies, crashes and restarts.
- A full year, of 52 weeks, 25 members and 80 talks with 40 ideas in each list, is tried by src/full_year.tests and test/largest_plan.py. slow/every_length.sh, which the gate leaves out, adds 100 lengths to each talk.

The Spanish hasn't been read by a native speaker.

## Reading the code
- share/ has the reasoning, as plain functions that run in the page. Begin with hearing.stet, briefing.stet and recaps.stet. suggestions.stet goes through the term, and packing.stet chooses each talk's set.
- src/ is the server. state.stet has the data and its rules, and access.stet says who may see and do what. Its .tests files also hold the page's tests, which share sample_term.tests and the helpers in src/helpers/.
- site/src/ has a file for each screen, with its words in a table at the end. site/catalogs/es.json translates them, and `stet build` lists any that are missing. presses.stet holds a screen still while a control is pressed.

Of Stet's parts, the page uses the look, data_table, sortable, Combobox, drafts, dialog, toasts, tooltips, avatar and icons. The lists of weeks, people, a talk's ranked ideas and its suggestion aren't data tables, since they have one meaningful order and no columns to compare. MultiSelect was left because it ends a name at every comma, even in Tor(M, N). Tabs were left because each screen needs its own address.

## Putting it online
Stet's pages are experimental.

For a hosting service, run `stet release --verify --target x86_64-linux-gnu` and then `stet deploy docker`, which adds a Dockerfile and out/backup. Ship everything in out/, and give it these settings. `stet doc DEPLOY BACKUPS` has the rest.
- HOST=0.0.0.0 serves other machines, and PORT is 8080 by default. HOSTS lists the names that people call it by, separated by commas, such as notes.example.com or a router's nas.lan or nas.fritz.box. The server refuses any other, apart from an address or a local name such as localhost.
- STET_BEHIND_PROXY=https says that a proxy in front of it handles TLS. With no proxy, as on a local network, set it to `none`. Passwords and cookies then travel unencrypted.
- DATA is the folder that it saves in, which has to be on a disk that lasts. After the first start, set DATA_THERE=1, so that it won't start empty if that disk is missing. Back it up with `out/backup --from FOLDER --to NEW_FOLDER`, and never with cp.
- ADMIN_EMAIL and ADMIN_PASSWORD add the first organizer. Use an address that's yours, since its mail can reset the password. Without them, nobody can let anyone in. Organizers can demote or disable each other, and if none can sign in, a new address adds another.
- SMTP is the mail relay's HOST:PORT, and SMTP_LOGIN is user:password@HOST if it needs a login. MAIL_FROM is the sender's address, and SITE_URL is where a mail's links lead.
