# Reviews

## 2027-01-08, at b293920

One bug was found, in the note's words. Nothing was found wrong in who's invited, the counts, the flags or the statuses.

### What was tried

All of it was on the built page, in Chromium.

- 150 made-up weddings were sent and then changed. Their head counts, numbers of flags, statuses, cards' events and notes (4,508 cards, by household and by guest, on screen and in the link) matched a model that was written for this review.
- Bad ages, limits and dates, odd names, a full store, two tabs, Undo inside a form, a backup and a link that were cut short, and replacing a wedding and getting it back.
- Hosting in a folder, three far-apart time zones, and printing in dark mode and while a message shows.
- 1,500 people and 8 events, where the slowest screen took about 4 seconds.

Other browsers, and a browser that's killed, weren't tried.

### Bug: a note misleads when two of a card's events have the same name

**Input.** In the sample, rename both the Welcome dinner (Friday) and the Reception (Saturday) to "Dinner", which the form allows with no warning. Choose "Mark all as sent". Then invite Isha to Friday's by name, and exclude her from Saturday's.

**Right answer.** The Coles' note tells them which dinner Isha has gained and which she has lost. The ticket asks it to say which event has changed, and says that all of it must be true of what they're invited to now.

**What it did.** On screen and on paper, the note contradicts itself: "Isha is now invited to the Dinner. Isha is no longer invited to the Dinner." The couple's list is no clearer: "Isha has gained Dinner", "Isha has lost Dinner". The events below the note are right.

From the same start:

- Exclude Zoe from Friday's alone. Her household reads "Zoe is no longer invited to the Dinner.", though she's still invited to the one on Saturday.
- Move Saturday's alone to The Barn. Leela reads "The Dinner is now at The Barn.", though the first Dinner on her card is still at The Boathouse. Move both, and she reads that sentence twice.

### For the owner to decide

These follow what README.md says, so they aren't counted as bugs, but each could hurt someone. Each was seen in the sample, after "Mark all as sent", and the worst is first.

1. **A guest can lose an event and never be told.** Remove the Farewell brunch's rule 2, and move the Ceremony to 3:00 PM. Nora and Eli's note speaks only of the new time, so it reads as if that were all. With just the first change, the note is only its first sentence, and "Mark all as sent" then clears all four "Invited, then dropped" flags, which were the last reminder to tell them. By guest, no note ever speaks of a loss. This is README.md's open question, since the ticket and the brief disagree.
2. **A note can seem to be about the wrong person.** Rename Rohan to "Martin Cole Jr", and exclude him from the Ceremony. The card is now addressed to Usha, Martin Cole and Isha, and says "Martin is no longer invited to the Ceremony." The only Martin on it is still invited. "Known as" avoids this, but nothing warns of it.
3. **A card says Sent though nobody has had it.** Rename Hugo Brandt to "Ian Wells", as when a plus-one changes, or move Ben to a home of his own. Those cards stay Sent, so they're missed when the Changed and Not sent ones go out. The Coles' card also stays Sent when Martin is removed, though he's flagged.
4. **An event that's made again hides its new details.** Add a "Farewell brunch" on Monday at The Barn with the same guests, and remove the old one. The note says "Nora and Eli are now invited to the Farewell brunch.", and nothing of the day or the place.
5. **A household's card shows who's left out.** Tara and Rex's says "For Tara Rao" under the Reception. Cards by guest avoid that, but Households goes back to "By household" whenever it's left and opened again.
6. **"Mark as not sent" clears the flags of the dropped,** with no warning. Raise the Reception's age limit to 16, and press it for the Coles: Isha is no longer flagged.
7. **A paste can miscount.** "John & Mary Smith" twice makes two Johns, "Sofía Reyes" is added beside Sofia Reyes, and "Ann Lee and Bo Chan" is one guest. The form does say how many are new.
8. **Work can be lost.** Escape throws away a pasted list without asking. A wedding that's replaced can't be got back after a reload, except from a backup, as the page warns.
9. **A rule can miss people, with no warning.** Someone who's both a cousin's child and a parent's cousin was missed by a rule about cousins' children. In an old or hand-edited wedding, a rule about "university" misses "University", and a loop of parents took the Reception from 34 to 29.
10. **A stray space sends new cards.** One after the Reception's place makes 15 cards Changed, each with a note and no news.

## 2027-01-08, at c287a84

This looked where the review above didn't, and found two bugs: one with two tabs, and one with a killed browser. The code is the same, so the bug above is still open.

### What was tried

All of it was on the built page, in Chromium.

- About 800 random steps through the forms, menus and buttons. Nothing panicked, everyone was drawn, 349 Undos put back just what had been saved, and 401 screens matched the same screen in a fresh tab.
- With a real mouse and keys: double clicks, Ctrl+Z after a removal, leaving an age limit half entered, dragging a rule, and typing in "Friend groups".
- Adding a relative or an event while another tab changes the wedding, coming Back to a tab that has missed changes, a browser that blocks storage, and one that's killed.
- The Guests table's search and sort, both CSVs with formulas, quotes and other scripts in names, and links with something added or escaped.
- Trees with remarriages, stepchildren and double cousins, a family of 590 (about a second for the slowest screen), and a phone's width.

Other browsers, real touch screens and real mail merges weren't tried.

### Bug: a relative is added to the wrong person when another tab has changed who that is

**Input.** Start your own wedding, and paste "Al One", "Ben Two", "Cy Three" and "Di Four", a line each. Click Di, choose "Add a child", and type "Ed Five". In a second tab, choose "Open the sample". Go back to the first, and press Save.

**Right answer.** README.md says that if another tab has removed or renamed a form's person, "as by opening another wedding, the form says so and can't be saved".

**What it did.** It gave no warning, and the form's Parent turned from Di into Raj Rao. Ed was saved in the sample as Raj's child, which made him Priya's sibling and invited him to everything: 17, 42, 35 and 21.

The other ways to add a relative do the same:

- From the same start, "Add a partner" turns to Raj too, and warns only that Meena will no longer be in a pair. "Add a parent" for Cy saves Ed as Leela's parent. "Add a sibling" also takes another wedding's people as parents.
- In the sample, begin "Add a parent" for Hugo, and rename him "Ian Wells" in the other tab. It's saved as Ian's parent.
- Begin "Add a child" or "Add a partner" for Wendy, and remove her in the other tab. The menus that named her go blank, and the newcomer is saved with no link to anyone. Only "Add a parent" refuses, as it should.

### Bug: a killed browser can lose more than the last minute, in a large wedding

**Input.** In a newly started Chromium, paste 300 couples into the sample as University friends, and choose "Mark all as sent". Change the Reception's room every 5 seconds for five and a half minutes. Kill all of the browser's processes, and open the page again.

**Right answer.** README.md says that "a browser that's killed can lose the last minute's changes", so the older ones are there.

**What it did.** The last two and a half minutes of changes were gone, and the page said nothing. With 341 and 441 guests, it lost about a minute and a half. With the sample alone, and with 241 guests, it lost under a minute. Each figure is from one run, and depends on the moment of the kill: another run with 641 guests lost under a minute.

### For the owner to decide

These follow README.md, or can be seen on screen before they're saved, so they aren't counted as bugs. Each was seen in the sample, and the worst is first.

1. **Placeholder plus-ones put strangers on one card.** Paste "Ann Lee & Plus One", "Bo Chan & Plus One" and "Cy Young & Plus One". That adds 4 guests and not 6, all in one household, with a card to "Ann Lee, Plus One, Bo Chan and Cy Young". The form says that Plus One is added once, but not that the three lines become one home.
2. **Enter can choose another group than the one that's typed.** Put Tara in "Theo's work", and make the Reception's rule 4 about Work. Paste two friends, type "Work" in full, and press Enter. They go in "Theo's work", which is first in the list, so they miss the Reception with no flag. Tab or a comma takes what's typed.
3. **Saving can go on failing in silence.** In a browser that blocks storage, the first change says that it couldn't be saved. After "Dismiss", later changes say nothing, the folder menu still says "Your wedding is saved in this browser", and a reload loses them all.
4. **A child's home depends on the order in which the form is filled.** In "Add someone", choose Arjun as Parent and then type the age 5: she lives with him, and comes to all four events. Go from the top down, with the age first: she lives alone, gets her own card, and misses three. She's flagged only because she has siblings.
5. **A child with no age gets past "nobody under 12".** Add one to Nikhil's home and leave the age blank. She's invited to the Reception and counted as an adult, while her sister Mila is too young.
6. **Removing a grandparent drops a whole branch.** Remove Leela, as one might if she died, and the four Coles are invited to nothing. Nothing suggests "Only on the tree", and before cards are sent, the Rules screen has no flag for them. Fairness does list them.
7. **A plus-one that can't be seen.** Invite Grace to the Reception "with Hugo", and remove Hugo. Her menu now says plain "Invite by name", but the next partner that she's given is invited too.
8. **"The same guests as" can give none.** If another tab removes that event while "Add an event" is open, the menu goes blank, and the new event is saved with no guests.
9. **Households is too wide for a phone.** At 390 pixels, "Changed" runs off the edge, and the page is wider than the screen.
