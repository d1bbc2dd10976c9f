# What Needs a Recap

A plan for a seminar whose members take turns presenting one long subject. Speakers list the ideas that their talks explain and assume, and everyone marks the weeks that they're away. Each speaker then gets their assumed ideas, ranked by how many listeners won't have heard them, and sees what a recap would do for the later talks. The organizer drags the talks into order, and sees what an order would cost before saving it. Listeners get a list of what to catch up on.

The page is in Spanish or English, as the browser asks. [NOTES.md](NOTES.md) has the rules and the open questions.

## Starting it
It's written in Stet, and its tests and `stet run --watch` need Node 22.15 or later.

    ADMIN_EMAIL=you@example.com ADMIN_PASSWORD=… stet run --watch    # http://127.0.0.1:8081
    stet prove && stet test

That account is the first organizer. Sign in, put your name in your account, add the weeks, and invite people or let them in as they join. `stet run` prints the mail that it would send. The server also starts with no settings, but then nobody can let anyone in. Organizers can demote or disable each other.

## What's proved
For every change that the server can save:
- Only its speaker writes, changes or deletes a talk, and only a member changes what they've said about their own absences.
- Only an organizer changes the weeks, their talks or the seminar's name.
- Someone who is waiting to be let in changes no talk and no absence.
- A week's talk exists, and a talk that has a week isn't deleted.

For the functions that decide, given a plan:
- The listeners counted as not having heard an idea are exactly those who attend no earlier talk that explains or recaps it.
- Each assumed idea is either flagged, exactly when no earlier talk explains it, or else ranked, with the most missed first.
- A recap's effect is worked out for every later talk that assumes the idea. It reaches exactly those of that talk's listeners who are there for it and wouldn't otherwise have heard the idea.
- Saving an order changes no week before the day that it's given as today.

## What's only tested
- Gathering the plan from the saved rows: who is a member, who is away, which names are the same idea, and what day it is.
- All that the screens draw, the totals of gaps, the catch-up list, the recaps offered for others' sake, and the preview of an order. Page tests compare these with a term that was worked out by hand.
- That outsiders see nothing, and that only organizers see email addresses or let people in. The compiler does check that only one function opens the saved absences.
- Stale screens, people acting at once, lost replies, crashes and restarts.

That a talk has at most one week is checked by the store on every change. The Spanish hasn't been read by a native speaker.

## Reading the code
- share/ has the reasoning, as plain functions that run in the page. Begin with hearing.stet, briefing.stet and recaps.stet.
- src/ is the server. state.stet has the data and its rules, and access.stet says who may see and do what. Its .tests files also hold the page's tests.
- site/src/ has a file for each screen, with its words in a table at the end. site/catalogs/es.json translates them, and `stet build` lists any that are missing.

Of Stet's parts, the page uses the look, data_table, sortable, MultiSelect, dialog, toasts, tooltips, avatar and icons. The lists of weeks, people and a talk's ideas aren't data tables, since they have one meaningful order and no columns to compare. Tabs were left because each screen needs its own address.

## Putting it online
Stet's pages are experimental, and `stet doc KNOWN.pages` lists their known bugs.

For a hosting service, run `stet release --verify --target x86_64-linux-gnu` and then `stet deploy docker`, which adds a Dockerfile and out/backup. Ship everything in out/, and give it these settings. `stet doc DEPLOY BACKUPS` has the rest.
- HOST=0.0.0.0 serves other machines, and PORT is 8080 by default. HOSTS lists the names that people call it by, separated by commas, such as notes.example.com or a router's nas.lan or nas.fritz.box. The server refuses any other, apart from an address or a local name such as localhost.
- STET_BEHIND_PROXY=https says that a proxy in front of it handles TLS. With no proxy, as on a local network, set it to `none`. Passwords and cookies then travel unencrypted.
- DATA is the folder that it saves in, which has to be on a disk that lasts. After the first start, set DATA_THERE=1, so that it won't start empty if that disk is missing. Back it up with `out/backup --from FOLDER --to NEW_FOLDER`, and never with cp.
- ADMIN_EMAIL and ADMIN_PASSWORD add the first organizer. Use an address that's yours, since its mail can reset the password. If no organizer can sign in, a new address adds another.
- SMTP is the mail relay's HOST:PORT, and SMTP_LOGIN is user:password@HOST if it needs a login. MAIL_FROM is the sender's address, and SITE_URL is where a mail's links lead.
