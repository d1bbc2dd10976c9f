# Reviews

## January 9, 2027, at f8afb37

I found three bugs, all in the fields for a talk's ideas. I found no wrong figure, and no way to see or change what isn't yours.

**Tried,** in scenes on the sample term, and on the built server with Chromium:
- Changing a date: the last day allowed and the next, odd years, twelve requests at once, a kill and restart, and other screens open meanwhile.
- Calls from a visitor, from someone waiting and from another member. Repeated requests, double clicks, edits from two tabs, and a page left open past midnight.
- Names with accents, dead keys, mathematical letters, quotes, HTML and control characters, typed or pasted. Long names at 360, 700 and 1,100 pixels, in both languages.
- A year of 52 talks and 25 members, with 40 ideas in each list. Each screen opened in under a second.

### Bugs

Each was seen both in a scene and in Chromium. The dates and people are those of src/sample_term.tests.

1. **Correcting a name that has a comma splits it into two ideas.**
   - Input: Caro adds `"Anillos, ideales y modulo"` to what "Localization" explains, in quotes as the hint says, and saves. She edits the talk, clicks that name, types an `s` at its end, and saves.
   - Right: one idea, `Anillos, ideales y modulos`. She quoted the comma, and typed no other.
   - Got: two ideas, `Anillos` and `ideales y modulos`. The first key splits it, even Backspace. If she only deletes the last letter and types it again, a later talk that assumes the name has it flagged as unexplained.

2. **A name that's still being typed is lost on a reload, or on Back and Forward.**
   - Input: on "Propose a talk", enter a title, type `Producto tensorial` under "Ideas it explains" with no Enter, and reload.
   - Right: both come back. NOTES.md says that what's entered in a talk's form stays until it's saved or cancelled, and pressing Propose at that point would have saved the name.
   - Got: the title comes back, with "You typed this earlier, and it hasn't been saved." The name is gone, and nothing says so. Back and Forward were only tried in a scene.

3. **A name that begins with one quoted phrase and ends with another loses two of its quotes.**
   - Input: type `"Going up" y "going down"` as an idea, and propose the talk.
   - Right: the name as it was typed, since no pair of quotes goes around all of it.
   - Got: `Going up" y "going down`, which is saved and shown to everyone.

### For the owner to decide

These follow README.md or NOTES.md, but could hurt someone. The first three tell a speaker that people have heard what they haven't.

- **Should absences move with a week?** This is the open question in NOTES.md. Caro and Eze are away on Mar 18, so Caro's talk is off and Dani has Local ring flagged. Olga changes Mar 18 to Mar 19. Dani is now told "Explained on Mar 19" and "Nobody has missed it", and Local ring isn't on Eze's catch-up list. Only Olga is warned, in the dialog. The ticket says that nobody has to enter anything again.
- **Should a leaver's talk stay off once its date passes?** Olga disables Caro on Mar 15, and Dani has Local ring flagged. On Mar 19 the flag is gone, and Caro's page says "This talk has been given." Nothing prompts Olga to correct that week.
- **Should the weeks that someone was disabled count as missed?** Beto is disabled from Mar 15 to Mar 19. Once he's back, he's listed as a listener of the Mar 18 talk.
- **Should a speaker be told when two names are taken for one?** Entering `SL(n), sl(n),` lists and saves only `SL(n)`, with no warning.
- **Should curly quotes and angle brackets protect a comma?** `“Anillos, ideales”` becomes `“Anillos` and `ideales”`, and `⟨x, y⟩` is split too. Some phones and word processors make quotes curly by themselves.
- **Should a talk with no week let its speaker remove a recap?** Dani recaps Ideal, and Olga removes his week. His page then has no button to remove it, although the server would accept that.
- **Should the plan show the year of a distant week?** If Olga changes Apr 8 to April 9, 2028 by mistake, the plan's row and Caro's catch-up list say just "Apr 9". The Weeks screen and the talk's page do give the year.

Also tried, and harmless: an open week that takes another open week's date while the dialog is open is the one that moves, as NOTES.md says.

### What README.md called proved

In a scratch copy I made these four slips together, and `stet prove` still passed all 183 claims. I didn't run the tests on that copy.
- Someone who was never let in is taken to have been, so their first day is the day that they joined.
- Every ruling is reversed as it's copied into the plan.
- A talk has one minute less for suggestions than it should.
- Today's week isn't a coming one, so its talk gets no suggestion.
