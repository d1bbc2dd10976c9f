# Reviews

## January 9, 2027, at f8afb37

I found three bugs, all in the fields for a talk's ideas. I found no wrong figure, and no way to see or change what isn't yours.

**Tried,** in scenes on the sample term, and on the built server with Chromium:
- Changing a date: the last day allowed and the next, odd years, twelve requests at once, a kill and restart, and other screens open meanwhile.
- Calls from a visitor, from someone waiting and from another member. Repeated requests, double clicks, edits from two tabs, and a page left open past midnight.
- Names with accents, dead keys, mathematical letters, quotes, HTML and control characters, typed or pasted. Long names at 360, 700 and 1,100 pixels, in both languages.
- A year of 52 talks and 25 members, with 40 ideas in each list. Each screen opened in under a second.

### Bugs

Each was seen both in a scene and in Chromium. The dates and people are those of src/sample_term.tests.

1. **Correcting a name that has a comma splits it into two ideas.**
   - Input: Caro adds `"Anillos, ideales y modulo"` to what "Localization" explains, in quotes as the hint says, and saves. She edits the talk, clicks that name, types an `s` at its end, and saves.
   - Right: one idea, `Anillos, ideales y modulos`. She quoted the comma, and typed no other.
   - Got: two ideas, `Anillos` and `ideales y modulos`. The first key splits it, even Backspace. If she only deletes the last letter and types it again, a later talk that assumes the name has it flagged as unexplained.

2. **A name that's still being typed is lost on a reload, or on Back and Forward.**
   - Input: on "Propose a talk", enter a title, type `Producto tensorial` under "Ideas it explains" with no Enter, and reload.
   - Right: both come back. NOTES.md says that what's entered in a talk's form stays until it's saved or cancelled, and pressing Propose at that point would have saved the name.
   - Got: the title comes back, with "You typed this earlier, and it hasn't been saved." The name is gone, and nothing says so. Back and Forward were only tried in a scene.

3. **A name that begins with one quoted phrase and ends with another loses two of its quotes.**
   - Input: type `"Going up" y "going down"` as an idea, and propose the talk.
   - Right: the name as it was typed, since no pair of quotes goes around all of it.
   - Got: `Going up" y "going down`, which is saved and shown to everyone.

### For the owner to decide

These follow README.md or NOTES.md, but could hurt someone. The first three tell a speaker that people have heard what they haven't.

- **Should absences move with a week?** This is the open question in NOTES.md. Caro and Eze are away on Mar 18, so Caro's talk is off and Dani has Local ring flagged. Olga changes Mar 18 to Mar 19. Dani is now told "Explained on Mar 19" and "Nobody has missed it", and Local ring isn't on Eze's catch-up list. Only Olga is warned, in the dialog. The ticket says that nobody has to enter anything again.
- **Should a leaver's talk stay off once its date passes?** Olga disables Caro on Mar 15, and Dani has Local ring flagged. On Mar 19 the flag is gone, and Caro's page says "This talk has been given." Nothing prompts Olga to correct that week.
- **Should the weeks that someone was disabled count as missed?** Beto is disabled from Mar 15 to Mar 19. Once he's back, he's listed as a listener of the Mar 18 talk.
- **Should a speaker be told when two names are taken for one?** Entering `SL(n), sl(n),` lists and saves only `SL(n)`, with no warning.
- **Should curly quotes and angle brackets protect a comma?** `“Anillos, ideales”` becomes `“Anillos` and `ideales”`, and `⟨x, y⟩` is split too. Some phones and word processors make quotes curly by themselves.
- **Should a talk with no week let its speaker remove a recap?** Dani recaps Ideal, and Olga removes his week. His page then has no button to remove it, although the server would accept that.
- **Should the plan show the year of a distant week?** If Olga changes Apr 8 to April 9, 2028 by mistake, the plan's row and Caro's catch-up list say just "Apr 9". The Weeks screen and the talk's page do give the year.

Also tried, and harmless: an open week that takes another open week's date while the dialog is open is the one that moves, as NOTES.md says.

### What README.md called proved

In a scratch copy I made these four slips together, and `stet prove` still passed all 183 claims. I didn't run the tests on that copy.
- Someone who was never let in is taken to have been, so their first day is the day that they joined.
- Every ruling is reversed as it's copied into the plan.
- A talk has one minute less for suggestions than it should.
- Today's week isn't a coming one, so its talk gets no suggestion.

## January 9, 2027, at 2dee53c

This review looked where the one above didn't, and found six bugs. I found no wrong count of listeners or gaps, and no way to see or change what isn't yours. The three bugs above are still open.

**Tried,** on the built server with Chromium, and in scenes on the sample term:
- The Order screen by mouse, keys and touch, on a slow network, and with the weeks changing under it. Correcting, removing and adding weeks while another organizer changes them.
- Minutes and lengths typed while the plan changes, quick ticks of absences, a draft against a newer save, and browsers in far time zones.
- Joining, invitations sent twice or withdrawn late, being disabled or demoted with a screen open, a second person signing in on that screen, and ADMIN_EMAIL set to addresses that are in use.
- Screens at 360 pixels with 25 members and long names and addresses, and the People screen at 390 and 412 too. Refusals in Spanish. Three dozen pairs of names that look alike.
- Data saved by the version before 20eb657, which opens unchanged. A journal that's cut short or damaged stops the server with a clear message, and so does a second server on the same folder.
- Three years of 156 talks, 2,340 ideas and 25 members. Each screen opened within 2 seconds, or 8 with the processor slowed six times.

### Bugs

The dates and people are those of src/sample_term.tests. Each was seen in Chromium, and 2, 3 and 4 in a scene too.

1. **On a phone, the People screen hides whose address is being let in, and stacks names a letter or two to a line.**
   - Input: two people join as "Federico Gómez", from `federico.gomez@dm.example.com` and `federico.gomez@example.net`. Olga opens People in Spanish, on a touch screen that's 390 pixels wide.
   - Right: she can read each name and address. The address is all that tells a member from a stranger who uses their name, and whoever is let in sees when everyone is away.
   - Got: both rows say `federico.gomez@…` beside "Admitir". Below them, "Ana Ferreyra" is 19 pixels wide and seven lines tall, and her address is `a…`. Names are crushed at 412 pixels too, and in English for someone who is invited or an organizer. The page doesn't scroll sideways.

2. **A change to the order that's made while a save is on its way is thrown away.**
   - Input: with requests taking 3 seconds, Olga gives "Primary decomposition" the open week and presses "Save order". Before the reply comes, she takes "Localization" off the calendar. Dragging a talk does the same.
   - Right: the second change stays as an unsaved order, or she's told that it wasn't kept, as she is when the weeks change under her.
   - Got: the screen shows the second change, and then undoes it and says "The order has been saved." "Save order" is disabled, and "Localization" still has Mar 18.

3. **On the Ideas grid, a recap clears the flag of an idea that nobody has explained.**
   - Input: Ana adds a recap of Noetherian ring to "The Nullstellensatz". Olga swaps that talk with "Noetherian rings", saves, and opens Ideas. More simply, Caro adds a recap of Universal property.
   - Right: the idea is flagged in that week. NOTES.md says that a recap "doesn't clear the flag", and the talk's own page does flag it.
   - Got: the cell says only "Recapped", and the row has 0 gaps and no flag.

4. **A letter with a bar or a stroke through it is taken for the plain letter.**
   - Input: Ana's talk on Mar 18 explains `h` and `O`. Beto's on Apr 1 assumes `ħ` and `Ø`.
   - Right: both of his are flagged. NOTES.md lists the accents that make no difference, and says that "any other mark, such as a bar" makes another idea.
   - Got: his ideas are shown as `h` and `O`, "Explained on Mar 18", with no flag. Entering `ħ, h,` in one list keeps only `ħ`. `ł` and `đ` are also taken for `l` and `d`.

5. **A click on "Add a recap" is lost if the speaker has just typed their minutes.**
   - Input: Dani types 5 in "Minutes available" and, with no Enter, clicks "Add a recap" for Prime ideal. The mouse is down for 120 ms, and the server answers in 30.
   - Right: the minutes are saved and the recap is added, as they are when the server takes 400 ms.
   - Got: the minutes are saved, and the button moves from under the pointer. No recap is added, and nothing says so. "Add these recaps" missed a click in the same way.

6. **Two refusals are in English on the Spanish page.**
   - Input: Caro opens `/people?lang=es`. Or Olga presses "Retirar" just after that person has accepted their invitation.
   - Right: Spanish, as README.md says.
   - Got: "You don't have permission to do that." as the screen's heading, and "That account may be in use, so it can't be withdrawn."

### For the owner to decide

These follow README.md or NOTES.md, or neither covers them, but they could hurt someone.

- **Should someone who is invited after a meeting count as having been at it?** Olga invites Fede at 22:00 on Mar 18, eight hours after the talk. Dani is told that Fede has heard Local ring. Fede also counts as a listener from then on, although he hasn't accepted.
- **Should an off talk still ask things of others?** Ana marks herself away on Apr 8. Caro is still told that Quotient ring is "Needed on Apr 8", and Dani is offered a recap of it for that talk alone. Neither line says that the talk is off.
- **Should a leaver's waiting talk be marked, or removable?** Olga disables Eze. Ana is still told that Radical is "Explained in “Primary decomposition”, which has no week yet", and its card on the Order screen looks like any other. Nobody else can delete it.
- **Should "Keep mine" show what it replaces?** Caro adds Haz to what her talk assumes, and leaves it as a draft. On another device she adds Cuerpo and saves. Saving the draft says "This changed while you were editing", without showing Cuerpo, and "Keep mine" then drops it.
- **Should a speaker be warned before renaming an idea that others use?** Ana changes Prime ideal to Prime ideals, and it's saved with no warning. Dani is then told "No talk explains it".
- **Should new weeks follow a week that was moved?** Olga changes Apr 8 to Friday, Apr 9. "Add weeks" then offers Apr 16, so the weeks that she adds are all Fridays unless she notices.
