# Kith & Kin

A page for deciding who's invited to each event of a wedding. You write rules such as "Invite first cousins on both sides, and their partners, but nobody under 12", and the family tree shows who that means. It has no server, and keeps the wedding in your browser.

It's written in Stet, whose pages are experimental, and it has been tried only in Chromium.

    stet run --watch    # serves it on this computer
    stet test           # runs the tests
    stet prove          # proves the claims
    stet release        # writes the site to site/dist

## Using it

It opens on a sample wedding. Play with that, or choose **Start your own wedding**.

- **Rules** has each event's head count and rules. Change any part of a sentence, drag rules into order, or point at one to light up its people. Click a person to see why they're invited, to invite or exclude them by name, or to add their relatives.
- **Guests** is a table of everyone against every event. Paste in a list of friends there, or download a CSV.
- **Fairness** lists people who were invited and then dropped, split couples, siblings who are treated differently, guests who'd have come with someone who's only on the tree, relatives who are invited on only one side, and guests who are invited to nothing.
- **Households** has a card for each household or each guest, to print or to send as a link, and keeps track of which have been sent. One that has changed since then has a note that tells its guests how. Each card starts a new page, and no blank pages are added, so print on one side of the paper, as the page warns.

The last 200 changes can be undone, until you leave the page, or change the wedding in another tab. The folder button downloads and opens backups.

For someone new who's under 18, **Lives with** shows their Parent, or their Other parent if that's the only one, and follows the age and the parents as they're changed. It's left alone once you've changed it, or if the form opened with it filled in. Editing someone's age or parents never moves them.

A form saves only what you changed in it, so it keeps what another tab has saved meanwhile. If that tab has removed or renamed its person or event, as by opening another wedding, the form says so and can't be saved.

A form that adds a person or an event says the same once that tab has removed or renamed the person it was opened from, or a person or event that's chosen in its menus. Such a menu keeps the old name until you choose again, and then no longer stops the form. "Add a parent" is also refused once the child has two, and a new event once its name is taken. That tab's other changes don't matter. Forms know people and events by their ids and names, so one that has both the same in another wedding is taken for the one that was meant.

A browser that's killed can lose the last minute's changes. What's typed in a form is lost on Escape or a reload, and on Back if it's a paste or an event.

Old and hand-edited weddings open as they are, and aren't repaired. So an early one may have a rule about "Work" that misses people in "work", and says that it makes no difference. One that's edited to have a loop or a third parent gives wrong relatives, with no warning.

## Names

Anyone can be given a name that they're **Known as**, in their details, and so can the couple when they start a wedding. If it's left blank, it's the first word of their name. It's used wherever a name is shortened: the heading, the couple on cards and links, a card's note, trees, rules, reasons and flags. Addressees and the Name columns keep the full name, and a paste goes by the full name too. On a tree it wraps between words, and a word that's too wide ends in "…".

A form's menus tell namesakes apart, but the Guests table and the cards don't. That's left to the couple, who can enter one of them as "John Smith Jr", and for a card's note, have him known as "John Jr".

A note speaks of events by name, so a form won't give an event a name that another has, ignoring case and extra spaces. An older wedding that has two of one name still opens, and their other details can be edited. Its notes can mislead until one is renamed, and Households warns of that, though never on paper. Names that differ in any other way, such as by an accent or a full stop, are allowed.

## Pasting friends

Each line is a household, with "&" between its names. Before you confirm, the form says how many people are new, and names those whom it recognized. A paste is one step to undo.

- A name of two or more words means the person who already has it, ignoring case and extra spaces, even if the same paste added them. A single word, such as "John", is always a new person.
- "Plus One", "Plus 1" and "+ 1" are *placeholders*, ignoring case and extra spaces. One means whoever already has that name in the line's household, or the first of them, and otherwise a new person. It never decides the household.
- A guest who's recognized joins the chosen groups, and keeps all that they had. The couple, and those who are only on the tree, stay as they are.
- An exclusion by name always stands. A "Leave out" rule is weighed as usual, so a lower rule that invites someone's new group overrules it.
- New people join the household of their line's first recognized guest, if it has one. The first two on a line become a pair only if both are guests and neither has a partner. Two who were already guests keep their own households even then.
- A friend is anyone who's in a group. So if no group is chosen, new people go in one called "Other", and those who were already there gain none.
- If several people have a pasted name that isn't a placeholder, nothing is added until it's taken out.

A name can't always settle who's meant:

- A different person of the same name is taken for the one who's there. Use **Add someone**, which allows namesakes.
- Any other spelling is a new person, whether it differs by a nickname, a middle name, an accent or a punctuation mark.
- "John & Mary Smith" is "John" and "Mary Smith". So pasting it twice makes a second John, in Mary's household.
- Only those three are placeholders. "Plus Two" or "A Guest" is one person wherever it's pasted, so it puts its lines on one card. "+1" is a single word, so it's new each time.
- A household has room for each placeholder once, so two housemates' lines share one "Plus One". Give the second "Plus 1". A line with no guest's full name is a new household each time, so its placeholder is new too.

## How an invitation is decided

1. A choice about the guest by name comes first.
2. Next is their partner's being "invited by name, with" them.
3. Otherwise, the lowest rule that names them or brings them along wins. With no such rule, they aren't invited.

The brief left these open, and this is what the page does.

- An invitation is carried one step, so a cousin brings a partner, but not the partner's flatmate. "And their households" includes a partner who lives elsewhere.
- Someone who's left out or excluded brings nobody. Once a "Leave out" rule names someone, no rule above it brings anyone with them, even if they're let back in. They then bring only whom "Invite by name, with" or the lower rule says.
- Changing someone from "Follow the rules" to "Invite by name" changes nobody else's invitation. So if they were never left out, their rule still brings whom it did.
- The rule that's given as a reason is one that no lower rule overrules. For someone who's left out, it's the lowest "Leave out" rule that names them. Someone who's both invited by a rule and brought along is said to be invited.
- "Invite by name, with" means whoever the partner is at the time. If the partner is removed, it reads as plain "Invite by name", and brings the next one.
- A rule's age limit holds for those who are brought along too. Someone with no age is never under a limit. Head counts call anyone under 18 a child.
- Relations follow parents, and one shared parent makes siblings. So an uncle by marriage comes as a partner. Someone who's related to one of the couple in two ways counts as the nearer, or as just one of them if they're equally near. A cousin's child who's also a parent's cousin is therefore missed by a rule about one of those.
- The couple aren't guests, and aren't counted. Nor is someone who's "only on the tree", who links relatives but brings nobody, since they may be estranged.
- A guest is flagged at each event that they aren't invited to, and would be if those who are only on the tree were guests. So an uncle's widow is flagged until she's invited or excluded. The flag is under the event's rules and in Fairness, but not on the trees. If several would have brought her, it names one. A choice by name about someone counts for this even after they're marked as only on the tree.
- A group keeps the spelling that its members or a rule already have, so a rule about "Choir" finds someone who's put in "choir".
- A household's card says whom an event is for, if it isn't for all of them. To keep even that from a guest, send cards by guest.
- A link holds its card and nothing else. It isn't encrypted, can't be taken back, and doesn't follow later changes. It works for guests once the page is hosted where they can reach it.

## Keeping track of what's sent

**Mark as sent** records what each of a card's people now *holds*: the events that they're invited to, with each one's name, date, time and place. That replaces what they held. **Mark as not sent** leaves them holding nothing. Nothing else marks a card. What's held is the person's own, so it follows them through a move or a new name, and it's saved, backed up and undone like the rest.

| Status | When |
|-|-|
| Not sent | Nobody it's for holds anything. |
| Sent | Each of them holds just the events that they're invited to now, with the same details. |
| Changed | Anything else. Under the card is a list of who has gained or lost which event, and which events' details have changed. |

Households shows all the cards or those of one status, and the search narrows that. **Print**, **Mark all as sent** and **Download links** take just the cards on show. Statuses and their lists are never printed or put in a link.

Anyone who holds an event that they're no longer invited to is flagged under **Invited, then dropped**, first in Fairness and first under that event's rules. **Mark as told** takes that one event from what they hold. A new person or event holds nothing and is held by nobody, even with the name of one that was removed.

**Download links** gives a CSV for a mail merge, with the columns To, Email, Status and Link. A guest's email address is in their details, and is never on a card or in a link.

The ticket left these open, and this is what the page does.

- A household's card is for all who live there, and that includes someone who's only on the tree. So it's Changed while they hold anything, and marking it clears their flags. Someone who's been removed lives nowhere, so only "Mark as told" clears theirs.
- A household or guest with no card is shown only under All. It isn't counted, downloaded or marked by "Mark all as sent", so its flags stay.
- The count beside each status is of all the cards, whatever is in the search.
- A flag or a list calls an event what it's called now or, if it's been removed, what it was called on that person's card. A removed person has the name that they had last.
- Under a card, "Mark as sent" is grayed out if it's Sent, and "Mark as not sent" if it's Not sent.
- These flags put no dot on the trees.
- An email address is saved as it's typed, without the spaces around it. The form warns if it doesn't look like one. In a row of the CSV, two that differ only in case are the same address.
- As in the Guests table's CSV, a ' is put before anything that a spreadsheet would run as a formula.

## The note on a changed card

A Changed card, and no other, has a note for its guests above its events. It begins "This card replaces your last one." Then it says who has gained or lost an event, and which event has a new name, date, time or place. One that's been cleared is "to be confirmed". It says each thing once, gives no reasons, and says nothing of someone who's only on the tree. A card by guest speaks only of that guest.

The note is part of the card, on screen, on paper and in its link. Marking the card as sent takes the note off and so changes the link, so copy or print first, as the page says.

A note never names an event that's gone from its card, because it has been removed or everyone the card is for has lost it. If one of the card's guests holds such an event, the note's last paragraph is "Not everything on your last card still applies. You’re invited only to what’s listed below." That's the same for one event or several, and on a card by guest it's how every loss is told. What someone who's only on the tree holds doesn't count. Anyone who's left with no card gets no note, so the page tells the couple to pass that on themselves.

The ticket left these open, and this is what the page does.

- The note has a paragraph for each event that it speaks of, in the card's order.
- A date, time or place is new if anyone who's still invited holds another. Someone who has just gained the event reads its details on the card.
- A renamed event gives each old name that the card's guests hold, even a guest who has lost it.
- A change to nothing but the spaces around a name or a place isn't spoken of, though the card is Changed.
- An event's name gets "the" before it, unless it starts with "The", "A", "An" or "Our", or is someone's, as in "Priya's mehndi".
- A link holds the note's very words. So its dates and times are as the couple's browser writes them, just as on paper, while those of the card's events follow the guest's browser.

## What's proved

These hold for any family and any rules. They're about the answers that the code works out. That the page asks for the right answer, gets it in good time and shows it properly is only tested. Each file is in site/src/rules, except for site/src/cards.stet.

| Who's invited | File |
|-|-|
| The guests are everyone but the couple and those who are only on the tree. | family, guests |
| Everyone who's linked to one of the couple by descent or a shared ancestor is a relative on that side, and nobody else is. Their relation, such as first cousin, is that of a shortest way between the two. | ancestry, kinship |
| A rule names just those of its relation and side, or its group, who are within its age limit. | clause |
| A guest is invited just when the three steps in "How an invitation is decided" say so. | verdict |
| Someone who's excluded by name is never invited, whatever their partner or a rule says. A guest who's invited by name always is. | verdict |
| A rule invites those whom it names, and the partners or households that it says, within its age limit, unless an exclusion or a lower rule stops it. | verdict |
| Someone who wasn't asked for gets in only with an invited guest whose rule or choice reaches them. So "on their own" brings nobody, and "and their partners" brings no other housemate. A rule doesn't count if a lower one leaves that guest out, whatever lets them back in. | verdict |
| Changing someone from "Follow the rules" to "Invite by name" changes nobody else's invitation. | verdict |
| Someone who's excluded, or otherwise uninvited, brings nobody: every invitation is what it would be if they weren't a guest. | verdict |
| Excluding someone gets nobody in, and can drop only them, their partner or a housemate. | verdict |
| Only a choice by name gets in a child who's too young for every inviting rule, or anyone whom the lowest rule leaves out. | verdict |
| The choice, rule or companion that's given as a reason does apply to the guest. | verdict |
| When a reason gives a rule, no lower rule overrules it, for the guest or for whoever brings them. It's the lowest rule of which that reason is true. | verdict |
| Guest lists that differ only in what people are known as get the same invitations. | verdict |

| Counts, flags and cards | File |
|-|-|
| A head count has each invited guest exactly once, and nobody else. | family, guests, head_count |
| A guest is flagged as one of a split couple, or of siblings, whenever they aren't invited and their partner or a sibling is, and only then. | fairness |
| A guest is also flagged whenever they aren't invited, and would be if some or all of those who are only on the tree were guests. No other guest gets that flag, and it names a partner or housemate who'd be enough to bring them. | guests, fairness |
| "Invited to nothing" lists just the guests who are. | fairness |
| Each guest belongs to just one card, which is their household's or their own. | invitation |
| A card is addressed to just those of its people who are invited to something. If it has an event, it has an addressee. | invitation |
| A card lists every event that one of its people may attend, and no other. Each event has the names of just those who may. This doesn't cover the words of its note. | invitation |
| A card reads back unchanged from its link, and so does its note. | guest_link |

| What's been sent | File |
|-|-|
| Everyone who holds an event that they're no longer invited to is flagged, even if they or the event have been removed. Nobody else gets that flag. | dropped |
| Every card has a status. It's Not sent if none of its people holds anything. Otherwise it's Sent if each holds just the events that they're invited to now, with the same details, and Changed if not. A Changed card's list is never empty. | sending |
| Nobody on a Sent card has been dropped, and one of its people holds each of its events, with the details that it has now. | sending |
| Marking cards as sent leaves their people holding just the events that they're invited to now, and marking one as not sent leaves them nothing. "Mark as told" takes away one event from one person. None of these changes anything else that's held, or any person, rule or event. | sending, dropped |
| Adding, editing or removing someone, pasting, and adding an event or saving its form change nothing that's held. | plan |
| A new event is held by nobody and isn't taken for another, and a new person isn't taken for one who was removed. | plan, family |
| A card's email addresses are those of its addressees, each once, and no others. | invitation |

Sent is about events, and not about the names on a card. So a card can stay Sent after someone on it is renamed, moves or is removed, though nobody has had it as it now reads.

The proofs of statuses and marking assume that no two events have the same id, which is checked when a wedding is opened.

| The note | File |
|-|-|
| A Changed card has a note, and no other card does. The note begins "This card replaces your last one.", and alters nothing else on the card. | cards |
| A note ends with "Not everything on your last card still applies…" just when one of its card's guests holds an event that's been removed, or that none of them may attend. | cards, updates |
| The news that's gathered for a note is about only the card's own guests, and the events that one of them may still attend. So it has nothing of someone who's only on the tree, or of an event that they've all lost. | updates, guests |
| For each of those events, the news has just the guests who've gained or lost it, and each old name that they hold, once. It calls a date, time or place new just when a guest who's still invited holds a different one. | updates |

It's only tested that the page goes by the card's own status and news, and that the note's sentences say all of that news and name no other event or person. A note can mislead if an older wedding has two events of the same name, or two of a card's guests are known by the same one (see REVIEWS.md).

| Changes | File |
|-|-|
| Editing someone changes nobody else's details or household, and no rule or choice by name. If a new housemate is chosen, they live with just that household. | family, plan |
| Adding or editing someone makes no pair but the one that's asked for, and parts none unless one of those two was in it. An edit can't part the couple. | couples, family |
| An edit that leaves the form's partner and housemate alone parts no pair and moves nobody, however old the form is. | plan |
| Removing someone takes away only them, their own pair, their place as a parent and the choices about them. | family, plan |
| A choice about one person changes no other choice, and nor does adding, changing or removing a rule, or editing an event. An event that starts from another has its exclusions. | occasion, plan |
| Saving an event's form never leaves two events with the same name, unless both had those very names before. | plan |
| A new event is added just when its name is free, and any event that it starts from is still there under the name that was chosen. | plan |
| Someone new is added just when everyone whom their form means is still there under the same name, and a new parent's child has room for one. They get no parent, child or partner but those whom it means, and join no home but the chosen housemate's. | newcomer, plan |
| A paste never adds anyone with a name of two or more words that someone else has, or if it's a placeholder, that a housemate has. | pasted_names |
| A rule about "all friends", at any age, names everyone whom a paste adds. | pasted_names |
| A paste never removes or renames anyone, splits a pair, takes anyone out of a household or a group, or undoes an exclusion by name. | pasted_names, family, plan |
| Nobody is listed twice, or is in two couples. | family, couples |

The proof about a newcomer's partner leaves out a hand-edited wedding that already has a pair for someone who's yet to be added.

A change can still alter who's invited, as when it removes the aunt who made someone a cousin.

## What's checked as the page runs

A backup or a saved wedding is refused if it lists someone twice, has half a couple, lacks one of the two who are marrying, or repeats an event's or a rule's id. Its parents aren't checked, so one that's edited by hand can give someone three, or make a loop. Nor is what's held, so such an edit can give it to someone who's yet to be added.

## What's only tested

- That the proved parts fit together. Made-up weddings of six generations are followed to their guest lists, counts, flags and cards, and compared with a pencil model that works out relatives and invitations for itself. The same tests cover uneven sides, that no flag is repeated, and the order of a card's events.
- What's in a Changed card's list, the order of the flags for the dropped, that none is repeated, and the names that they give to removed people and events. Made-up weddings are sent in waves while they change, and compared with a notebook that's kept by hand. Page tests cover the rest: that changing a rule or removing an event leaves what's held alone, which cards are on show, and that no card or link has a status or an email address.
- A note's wording, its order, and that it names nobody twice for one change. The made-up weddings' notes are compared with the notebook, as facts. Page tests cover that the screen, Preview, "Copy link" and "Download links" have the same note, even in a browser with another language, and test/print.mjs reads it from paper.
- Which words in a rule's menus stand for which meaning, and how reasons are worded. So is what each rule says that it does, such as "makes no difference".
- That Households warns of each name that events share, and that an event can be renamed to a free one.
- Which spellings are the same name, event or group, and the rest of pasting: that new people are added, the households, pairs and groups that people join, and stopping at a name that several have. So is that a placeholder joins no households, and that pasting one again with a guest's full name adds nobody.
- That an edit saves the person's own name, email address, parents and groups, and makes nobody their own ancestor. So is that editing what someone is known as leaves their relatives, household and groups alone, and where that name is shown.
- That a new child's home follows their age and parents, in whatever order the form is filled in.
- That a form which adds a person or an event remembers just those who were chosen in it, and says when it can't be saved.
- That a form's other fields keep what another tab has saved, that each parent whom it offers is saved, and that its menus tell namesakes apart.
- Printing. test/print.mjs has Chromium print the cards to PDF, and reads back each page: it has one card or part of one, and nothing else. `stet test --scripts` runs it. Other browsers may break pages differently.
- Laying out the trees, and that a link holds nothing besides its card.
- All that the page draws, and its forms, saving, undo, backups and CSVs. Page tests compare these with figures that were worked out by hand.

## The code

site/src/rules has the rules and site/src/tree has the trees' layout, both without vars or views. site/src/cards.stet makes each card that goes out, and words its note. site/src/wedding.stet holds the open wedding, and site/src/views draws it. In the code, an event is an *occasion* and a rule is a *clause*.

The page uses Stet's look, data table, sortable list, zoomable frame, undo, uploads, icons and widgets. It leaves these parts:

- **extra/tree_view** draws an outline in which each item has one parent. A family has two, and partners, so the trees are SVG.
- **extra/panes** fills a parent of a fixed size. The rules and the trees grow with the wedding, and stack on a phone.
- **email** only warns about an address, and isn't the type that's saved, since it would refuse one with an accent.
- **The combobox** is used for friend groups. A rule's words and a person's relatives are plain selects, which can be as narrow as their words and bring up a phone's own picker.
