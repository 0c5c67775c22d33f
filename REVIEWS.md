# Reviews

## 2027-01-08, at b293920

One bug was found, in the note's words. Nothing was found wrong in who's invited, the counts, the flags or the statuses.

### What was tried

All of it was on the built page, in Chromium.

- 150 made-up weddings were sent and then changed. Their head counts, numbers of flags, statuses, cards' events and notes (4,508 cards, by household and by guest, on screen and in the link) matched a model that was written for this review.
- Bad ages, limits and dates, odd names, a full store, two tabs, Undo inside a form, a backup and a link that were cut short, and replacing a wedding and getting it back.
- Hosting in a folder, three far-apart time zones, and printing in dark mode and while a message shows.
- 1,500 people and 8 events, where the slowest screen took about 4 seconds.

Other browsers, and a browser that's killed, weren't tried.

### Bug: a note misleads when two of a card's events have the same name

**Input.** In the sample, rename both the Welcome dinner (Friday) and the Reception (Saturday) to "Dinner", which the form allows with no warning. Choose "Mark all as sent". Then invite Isha to Friday's by name, and exclude her from Saturday's.

**Right answer.** The Coles' note tells them which dinner Isha has gained and which she has lost. The ticket asks it to say which event has changed, and says that all of it must be true of what they're invited to now.

**What it did.** On screen and on paper, the note contradicts itself: "Isha is now invited to the Dinner. Isha is no longer invited to the Dinner." The couple's list is no clearer: "Isha has gained Dinner", "Isha has lost Dinner". The events below the note are right.

From the same start:

- Exclude Zoe from Friday's alone. Her household reads "Zoe is no longer invited to the Dinner.", though she's still invited to the one on Saturday.
- Move Saturday's alone to The Barn. Leela reads "The Dinner is now at The Barn.", though the first Dinner on her card is still at The Boathouse. Move both, and she reads that sentence twice.

### For the owner to decide

These follow what README.md says, so they aren't counted as bugs, but each could hurt someone. Each was seen in the sample, after "Mark all as sent", and the worst is first.

1. **A guest can lose an event and never be told.** Remove the Farewell brunch's rule 2, and move the Ceremony to 3:00 PM. Nora and Eli's note speaks only of the new time, so it reads as if that were all. With just the first change, the note is only its first sentence, and "Mark all as sent" then clears all four "Invited, then dropped" flags, which were the last reminder to tell them. By guest, no note ever speaks of a loss. This is README.md's open question, since the ticket and the brief disagree.
2. **A note can seem to be about the wrong person.** Rename Rohan to "Martin Cole Jr", and exclude him from the Ceremony. The card is now addressed to Usha, Martin Cole and Isha, and says "Martin is no longer invited to the Ceremony." The only Martin on it is still invited. "Known as" avoids this, but nothing warns of it.
3. **A card says Sent though nobody has had it.** Rename Hugo Brandt to "Ian Wells", as when a plus-one changes, or move Ben to a home of his own. Those cards stay Sent, so they're missed when the Changed and Not sent ones go out. The Coles' card also stays Sent when Martin is removed, though he's flagged.
4. **An event that's made again hides its new details.** Add a "Farewell brunch" on Monday at The Barn with the same guests, and remove the old one. The note says "Nora and Eli are now invited to the Farewell brunch.", and nothing of the day or the place.
5. **A household's card shows who's left out.** Tara and Rex's says "For Tara Rao" under the Reception. Cards by guest avoid that, but Households goes back to "By household" whenever it's left and opened again.
6. **"Mark as not sent" clears the flags of the dropped,** with no warning. Raise the Reception's age limit to 16, and press it for the Coles: Isha is no longer flagged.
7. **A paste can miscount.** "John & Mary Smith" twice makes two Johns, "Sofía Reyes" is added beside Sofia Reyes, and "Ann Lee and Bo Chan" is one guest. The form does say how many are new.
8. **Work can be lost.** Escape throws away a pasted list without asking. A wedding that's replaced can't be got back after a reload, except from a backup, as the page warns.
9. **A rule can miss people, with no warning.** Someone who's both a cousin's child and a parent's cousin was missed by a rule about cousins' children. In an old or hand-edited wedding, a rule about "university" misses "University", and a loop of parents took the Reception from 34 to 29.
10. **A stray space sends new cards.** One after the Reception's place makes 15 cards Changed, each with a note and no news.
