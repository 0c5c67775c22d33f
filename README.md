# Kith & Kin

Kith & Kin is a web page that helps a couple decide who's invited to each event of their wedding. You write rules such as "Invite first cousins on both sides, and their partners, but nobody under 12". The page shows whom that means, points out relatives who are treated differently, and makes each household a card with only its own events. It has no server, and keeps the wedding in your browser.

It's written in Stet. To try it, run the first of these commands, and open the address that it prints.

    stet run --watch       # serves the page on this computer
    stet test --scripts    # runs the tests
    stet prove             # proves the claims
    stet release           # writes the site to site/dist

## From a rule to the cards

The page opens on a sample wedding, at the rules for its Reception, which has 34 guests.

1. Rule 3 invites first cousins and their households, but nobody under 12. Click Rohan, who's 10, on the family tree, and you'll see that he's "Too young for rule 3". Close that panel.
2. Change that rule's 12 to 10, and press Enter. Rohan is now invited, and the Reception has 35 guests.
3. Open **Fairness**. It says "Lucas is invited, but not Poppy", his sister, who's 9. Press **Invite Poppy**, which makes 36.
4. Open **Households**. The Coles' card lists the Ceremony and the Reception, and says nothing of the other two events. You would now print the cards or copy their links. Press **Mark all as sent**.
5. Go back to **Rules**, and change the 10 back to 12. Rohan is flagged as someone who "was invited, but isn’t now".
6. In **Households**, the Coles' card is now Changed, and has a note: "This card replaces your last one. Rohan is no longer invited to the Reception."

To plan a real wedding, choose **Start your own wedding**. Click people on the tree to add their relatives, or to invite or exclude them by name. Paste in your friends under **Guests**, which is a table of everyone against every event, with a CSV to download. You can drag rules into order, or point at one to light up its people.

## The rules

### How an invitation is decided

1. A choice to invite or exclude the guest by name comes first.
2. Next is their partner's being "invited by name, with" them.
3. Otherwise, the lowest rule that names them or brings them along wins. With no such rule, they aren't invited.

In more detail:

- An invitation is carried one step, so a cousin brings a partner, but not the partner's flatmate. "And their households" includes a partner who lives elsewhere.
- Someone who's left out or excluded brings nobody. Once a "Leave out" rule names someone, no rule above it brings anyone with them. If they're let back in, they bring only whom "Invite by name, with" or the lower rule says.
- Changing someone from "Follow the rules" to "Invite by name" changes nobody else's invitation.
- "Invite by name, with" means whoever the partner is at the time. If the partner is removed, it reads as plain "Invite by name", and brings the next one.
- A rule's age limit also holds for those who are brought along. Someone with no age is never under a limit. Head counts call anyone under 18 a child.
- The rule that's given as a reason is the lowest that applies and isn't overruled, so for someone who's left out, it's the lowest "Leave out" rule that names them. Someone who's both invited by a rule and brought along is said to be invited.

### People, names and events

- The couple aren't guests, and aren't counted. Nor is someone who's "only on the tree", who links relatives but brings nobody, since they may be estranged.
- Relations follow parents, and one shared parent makes siblings, so an uncle by marriage comes as a partner. Someone who's related in two ways counts as the nearer, or as just one of them if they're equally near.
- A friend is anyone who's in a group. A group keeps the spelling that its members or a rule already have, so a rule about "Choir" finds someone who's put in "choir".
- For someone new who's under 18, **Lives with** follows their Parent, or else their Other parent, as the form is filled in. It's left alone once you've changed it, or if the form opened with it filled in. Editing someone's age or parents never moves them.
- Anyone, including the couple as they start, can be given a name that they're **Known as**, which is otherwise the first word of their name. It's used wherever a name is shortened: the heading, the couple on cards and links, notes, trees, rules, reasons and flags. Addressees, Name columns and pastes go by the full name. On a tree it wraps between words, and a word that's too wide ends in "…".
- An email address is saved as it's typed, without the spaces around it. The form warns if it doesn't look like one.
- A form won't give an event a name that another has, ignoring case and extra spaces, since a note speaks of events by name. An accent or a full stop is enough of a difference. An older wedding with two of one name still opens, and their other details can be edited. Households warns of them, though never on paper.

### Pasting friends

Each line is a household, with "&" between its names. Before you confirm, the form says how many people are new, and names those whom it recognized. Names are compared ignoring case and extra spaces.

- A name of two or more words means the person who already has it, even if the same paste added them. If several people have it, nothing is added until it's taken out. A single word, such as "John" or "+1", is always a new person.
- "Plus One", "Plus 1" and "+ 1" are instead *placeholders*. One means the first person with that name in the line's household, or else a new person. It never decides the household.
- New people join the household of the first guest whom their line gives by full name. A line with no such guest is a new household each time.
- The first two on a line become a pair only if both are guests and neither has a partner. Two who were already guests keep their own households even then.
- A guest who's recognized joins the chosen groups, and keeps all that they had. The couple, and those who are only on the tree, stay as they are. If no group is chosen, new people go in one called "Other", and the rest gain none.
- An exclusion by name always stands, but a lower rule that invites someone's new group overrules a "Leave out" rule as usual.

### Flags

Fairness lists people who were invited and then dropped, split couples, siblings who are treated differently, guests with nobody to bring them, relatives who are invited on only one side, and guests who are invited to nothing. The first four are also under each event's rules, and the dropped come first in both places. Only split couples and siblings get a dot on the trees.

- A guest is flagged as one of a **split couple**, or of **siblings**, at each event that they aren't invited to and their partner or a sibling is.
- A guest has **nobody to bring them** at each event that they aren't invited to, and would be if those who are only on the tree were guests. So an uncle's widow is flagged until she's invited or excluded. If several would have brought her, the flag names one. A choice by name about someone counts for this even after they're marked as only on the tree.
- Anyone who holds an event (see below) that they're no longer invited to is **invited, then dropped**. **Mark as told** takes that one event from what they hold, and is the only way to clear the flag of someone who's been removed.
- A flag or a list calls an event what it's called now or, if it's been removed, what it was called on that person's card. A removed person has the name that they had last.

### Cards and links

- Households has a card for each household or each guest. A household's card says whom an event is for, if it isn't for all of them. To keep even that from a guest, send cards by guest.
- A link holds its card and nothing else. Statuses and their lists are never printed or put in a link, and email addresses are never on a card.
- Each printed card starts a new page, and no blank pages are added, so print on one side of the paper.
- Households shows all the cards or those of one status, and the search narrows that. **Print**, **Mark all as sent** and **Download links** take just the cards on show, but the count beside each status is of them all.
- A household or guest with no card is shown only under All. It isn't counted, downloaded or marked, so its flags stay.
- **Download links** gives a CSV for a mail merge, with the columns To, Email, Status and Link. In a row, two addresses that differ only in case are the same. Both CSVs put a ' before anything that a spreadsheet would run as a formula.

### What's been sent

**Mark as sent** replaces what each of a card's people *holds* with the events that they're invited to now, and each one's name, date, time and place. **Mark as not sent** leaves them holding nothing. Each button is grayed out if the card already has that status, and nothing else marks a card.

| Status | When |
|-|-|
| Not sent | Nobody it's for holds anything. |
| Sent | Each of them holds just the events that they're invited to now, with the same details. |
| Changed | Anything else. Under the card is a list of who has gained or lost which event, and which events' details have changed. |

- What's held is the person's own, so it follows them through a move or a new name. It's saved, backed up and undone like the rest. A new person or event holds nothing and is held by nobody, even with the name of one that was removed.
- A household's card is for all who live there, even someone who's only on the tree. So it's Changed while they hold anything, and marking it clears their flags.

### The note on a changed card

A Changed card, and no other, has a note above its events, on screen, on paper and in its link. Marking the card as sent takes the note off and changes the link, so copy or print first.

The note begins "This card replaces your last one." Then it has a paragraph for each event with news, in the card's order, which says who has gained or lost it, and gives any new name, date, time or place. One that's been cleared is "to be confirmed". It says each thing once, gives no reasons, and ignores anyone who's only on the tree. A card by guest speaks only of that guest.

- A note never names an event that's gone from its card, because it's been removed or all of the card's people have lost it. If one of the card's guests holds any such event, the last paragraph is "Not everything on your last card still applies. You’re invited only to what’s listed below." On a card by guest, that's how every loss is told.
- Anyone who's left with no card gets no note, so the page asks the couple to tell them.
- A date, time or place is new if anyone who's still invited holds another. A renamed event gives each old name that the card's guests hold, even one who has lost it. A change to just the spaces around a name or a place isn't spoken of, though the card is Changed.
- An event's name gets "the" before it, unless it starts with "The", "A", "An" or "Our", or is someone's, as in "Priya's mehndi".
- A link holds the note's very words. So the note's dates and times are as the couple's browser writes them, while those of the card's events follow the guest's browser.

### Saving, undo and other tabs

- The last 200 changes can be undone, until you leave the page or change the wedding in another tab. A paste is one change.
- The folder button downloads and opens backups. A backup or a saved wedding is checked as it's opened, and refused if it lists someone twice, has half a couple, lacks one of the two who are marrying, or repeats an event's or a rule's id.
- A form saves only what you changed in it, so it keeps what another tab has saved meanwhile.
- A form says that it can't be saved once another tab has removed or renamed the person or event that it was opened from, as by opening another wedding.
- A form that adds a person or an event says the same of anything that's chosen in its menus. Such a menu keeps the old name, and stops the form, until you choose again. "Add a parent" is also refused once the child has two, and an event once its name is taken. The other tab's other changes don't matter.

## Limits

Stet's pages are experimental, and this one has been tried only in Chromium. Other browsers may break printed pages differently.

**Work can be lost.**

- A browser that's killed can lose more than the last minute's changes. With 641 guests, it has lost two and a half minutes.
- Once the warning of a failed save is dismissed, later failures are silent.
- What's typed in a form is lost on Escape or a reload, and on Back if it's a paste or an event. After a reload, only a backup brings back a wedding that was replaced.

**A change can do more than you meant.**

- Removing a grandparent drops her branch, which "Only on the tree" avoids.
- A new child's "Lives with" follows a Parent who's only on the tree.
- Enter in "Friend groups" takes the first match, and not what's typed.
- "Mark as not sent" clears the flags of the dropped.
- "Edit details" isn't refused when another tab removes someone who's chosen in its menus.
- Forms know people and events by their ids and names, so one that has both the same in another wedding is taken for the one that was meant.

**A paste knows people only by name.**

- It can pair two siblings who were already guests.
- A different person of the same name is taken for the one who's there. Use **Add someone**, which allows namesakes.
- Any other spelling is a new person, whether it differs by a nickname, a middle name, an accent or a punctuation mark.
- "John & Mary Smith" is "John" and "Mary Smith", so pasting it twice makes a second John, in Mary's household.
- "Plus Two" or "A Guest" isn't a placeholder, so it's one person wherever it's pasted, and puts its lines on one card.
- Two housemates' lines share one "Plus One". Give the second "Plus 1".

**A card can mislead.**

- A form's menus tell namesakes apart, but the Guests table, the cards and their notes don't. Enter one as "John Smith Jr", known as "John Jr". A note can't tell apart an older wedding's two events of one name either.
- Sent is about events, and not names. So a card can stay Sent after someone on it is renamed, moves or is removed.
- An event that's removed and made again is a new one, so a note says who has gained it, and not how its details differ.
- A link isn't encrypted, can't be taken back, and doesn't follow later changes. It works only once the page is hosted where guests can reach it.

**A rule can miss people.**

- A cousin's child who's also a parent's cousin is missed by a rule about one of those.
- Old and hand-edited weddings aren't repaired. An early one may have a rule about "Work" that misses people in "work", and says that it makes no difference. An edit that makes a loop or a third parent gives wrong relatives with no warning, and one can give what's held to someone who's yet to be added.

## What's proved

These hold for any family and any rules. They're about the answers that the code works out, and not about how the page asks for them or shows them. The files are in site/src/rules, apart from site/src/cards.stet.

**Who's invited** (family, guests, ancestry, kinship, clause, verdict)

- The guests are everyone but the couple and those who are only on the tree. The relatives on a side are just those who are linked to it by descent or a shared ancestor, and their relation is that of a shortest way.
- A rule names just those of its relation and side, or its group, who are within its age limit.
- A guest is invited just when the three steps in "How an invitation is decided" say so. Someone who's excluded by name never is, and a guest who's invited by name always is.
- A rule invites those whom it names, and the partners or households that it says, unless its age limit, an exclusion or a lower rule stops it. Someone who wasn't asked for gets in only with an invited guest whose rule or choice reaches them.
- Someone who's uninvited brings nobody. An exclusion gets nobody in, and can drop only that person, their partner or a housemate. Changing someone from "Follow the rules" to "Invite by name" affects nobody else.
- Only a choice by name gets in a child who's too young for every inviting rule, or anyone whom the lowest rule leaves out.
- A reason is true of its guest, and gives the lowest rule of which it's true, which no lower one overrules.
- What people are known as decides no invitation.

**Counts, flags and cards** (head_count, fairness, dropped, invitation, guest_link)

- A head count has each invited guest exactly once, and nobody else.
- The flags for split couples, siblings, the dropped, those with nobody to bring them and those invited to nothing go to just the people whom the rules above say. The companion whom a flag names would be enough to bring its guest.
- Each guest belongs to just one card. It's addressed to just those of its people who are invited to something, and its email addresses are theirs, each once.
- A card lists every event that one of its people may attend, and no other, with the names of just those who may. It reads back unchanged from its link, note and all.

**What's been sent, and the note** (sending, dropped, updates, cards)

- Every card has the status that the table above gives, and a Changed card's list is never empty. Nobody on a Sent card has been dropped, and one of its people holds each of its events as it is now.
- Marking a card, and "Mark as told", change what's held as the rules say, and nothing else. These proofs and those of statuses assume that events' ids differ, which is checked on opening.
- A Changed card has a note and no other does. It has its opening sentence, alters nothing else on the card, and ends with "Not everything on your last card still applies…" just when the rules say.
- The news for a note is about only the card's own guests and the events that are still on it. It has just the gains, losses, old names and new details that the rules say.

**Changes** (plan, forms, newcomer, pasted_names, family, couples, occasion)

- Nobody is listed twice, or is in two couples.
- Adding, editing or removing a person or an event changes nothing that's held, and nor does pasting. A new event is held by nobody and isn't taken for another, and a new person isn't taken for one who was removed.
- Editing someone changes nobody else's details or household, and no rule or choice by name. If a new housemate is chosen, they live with just that household. Leaving the form's partner and housemate alone parts no pair and moves nobody, however old the form is.
- Adding or editing someone makes no pair but the one that's asked for, and parts none unless one of those two was in it. An edit can't part the couple.
- Removing someone takes away only them, their own pair, their place as a parent and the choices about them.
- A choice about one person changes no other choice, and nor does adding, changing or removing a rule, or editing an event. An event that starts from another has its exclusions.
- Saving an event's form never leaves two events with the same name, unless both had those very names before. A new event is added just when its name is free, and any that it starts from is still there under the chosen name.
- Someone new is added just when everyone whom their form means is still there under the same name, and a new parent's child has room. They get no parent, child, partner or home but those that it means. The part about partners leaves out a hand-edited wedding that already has a pair for them.
- A paste never adds anyone with a full name that someone else has, or a placeholder that a housemate has, and "all friends" names everyone whom it adds. It never removes or renames anyone, splits a pair, takes anyone out of a household or a group, or undoes an exclusion by name.

## What's only tested

- **That the proved parts fit together.** Made-up weddings of six generations are compared with a pencil model, which also checks uneven sides, that no flag is repeated, and the order of a card's events.
- **What the couple and their guests are told of changes.** Made-up weddings are sent in waves and compared with a notebook that's kept by hand. That covers what's in a Changed card's list, the order and names of the dropped, and a note's facts. Other tests check that a note's sentences say all of its news and name nothing else, and that it's the same on screen, on paper and in every link.
- **The rest of pasting.** A slow model checks the form's summary, that new people are added, the households, pairs and groups that they join, and stopping at a shared name. Which spellings are the same name, event or group is only tested too.
- **The forms.** Tests cover that an edit saves its own fields, keeps another tab's and makes nobody their own ancestor. They also cover a new child's home, whom the menus offer and remember, and the warnings.
- **All that the page draws and does.** That includes the words of rules and reasons, the trees, which cards are on show, that a link holds only its card, that changing a rule leaves what's held alone, saving, undo, backups, the CSVs and the example above. Page tests compare these with figures that were worked out by hand.
- **Printing.** test/print.mjs has Chromium print the cards to PDF, and checks that each page has one card or part of one, and nothing else.

## The code

In the code, an event is an *occasion* and a rule is a *clause*. Everything is under site/src.

- rules/ has the rules and tree/ has the trees' layout, both without vars or views.
- cards.stet makes each card that goes out, and sentences.stet words its news.
- wedding.stet holds the open wedding, and views/ draws it.
- Page tests work the page with views/steps.tests, and read it with views/reading.tests. Those of a second tab are in views/two_tabs.

The page uses Stet's look, data table, sortable list, zoomable frame, undo, uploads, icons and widgets. It leaves these parts:

- **extra/tree_view** gives each item one parent. A family has two, and partners, so the trees are SVG.
- **extra/panes** fills a parent of a fixed size. The rules and the trees grow with the wedding, and stack on a phone.
- **email** only warns about an address, and isn't the type that's saved, since it would refuse one with an accent.
- **The combobox** is used only for friend groups. A rule's words and a person's relatives are plain selects, which can be as narrow as their words and bring up a phone's own picker.
