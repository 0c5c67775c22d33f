# Kith & Kin

A page for deciding who's invited to each event of a wedding. You write rules such as "Invite first cousins on both sides, and their partners, but nobody under 12", and the family tree shows who that means. It has no server, and keeps the wedding in your browser.

It's written in Stet, whose pages are experimental, and it has been tried only in Chromium.

    stet run --watch    # serves it on this computer
    stet test           # runs the tests
    stet prove          # proves the claims
    stet release        # writes the site to site/dist

## Using it

It opens on a sample wedding. Play with that, or choose **Start your own wedding**.

- **Rules** has each event's head count and rules. Change any part of a sentence, drag rules into order, or point at one to light up its people. Click a person to see why they're invited, to invite or exclude them by name, or to add their relatives.
- **Guests** is a table of everyone against every event. Paste in a list of friends there, or download a CSV.
- **Fairness** lists split couples, siblings who are treated differently, relatives who are invited on only one side, and guests who are invited to nothing.
- **Households** has a card for each household or each guest, to print or to send as a link.

Changes can be undone until you leave the page, or change the wedding in another tab. The folder button downloads and opens backups.

## Names

Anyone can be given a name that they're **Known as**, in their details, and so can the couple when they start a wedding. If it's left blank, it's the first word of their name. It's used wherever a name is shortened: the heading, the couple on cards and links, trees, rules, reasons and flags. Addressees and the Name columns keep the full name, and a paste goes by the full name too. On a tree it wraps between words, and a word that's too wide ends in "…".

## Pasting friends

Each line is a household, with "&" between its names. Before you confirm, the form says how many people are new, and names those whom it recognized. A paste is one step to undo.

- A name of two or more words means the person who already has it, ignoring case and extra spaces, even if the same paste added them. A single word, such as "John", is always a new person.
- A guest who's recognized joins the chosen groups, and keeps all that they had. The couple, and those who are only on the tree, stay as they are.
- An exclusion by name always stands. A "Leave out" rule is weighed as usual, so a lower rule that invites someone's new group overrules it.
- New people join the household of their line's first recognized guest, if it has one. The first two on a line become a pair only if both are guests and neither has a partner. Two who were already guests keep their own households even then.
- A friend is anyone who's in a group. So if no group is chosen, new people go in one called "Other", and those who were already there gain none.
- If several people have a pasted name, nothing is added until it's taken out.

A name can't always settle who's meant:

- A different person of the same name is taken for the one who's there. Use **Add someone**, which allows namesakes.
- Any other spelling is a new person, whether it differs by a nickname, a middle name, an accent or a punctuation mark.
- "John & Mary Smith" is "John" and "Mary Smith". So pasting it twice makes a second John, in Mary's household.

## How an invitation is decided

1. A choice about the guest by name comes first.
2. Next is their partner's being "invited by name, with" them.
3. Otherwise, the lowest rule that names them or brings them along wins. With no such rule, they aren't invited.

The brief left these open, and this is what the page does.

- An invitation is carried one step, so a cousin brings a partner, but not the partner's flatmate. "And their households" includes a partner who lives elsewhere.
- A rule's age limit holds for those who are brought along too. Someone with no age is never under a limit. Head counts call anyone under 18 a child.
- Relations follow parents, and one shared parent makes siblings. So an uncle by marriage comes as a partner.
- The couple aren't guests, and aren't counted. Nor is someone who's "only on the tree", who links relatives but brings nobody. An uncle's widow therefore has to be invited by name, and Fairness lists her if she's invited to nothing.
- A household's card says whom an event is for, if it isn't for all of them. To keep even that from a guest, send cards by guest.
- A link holds its card and nothing else. It isn't encrypted, can't be taken back, and doesn't follow later changes. It works for guests once the page is hosted where they can reach it.

## What's proved

These hold for any family and any rules. The claims are in site/src/rules.

| Rule | File |
|-|-|
| Someone who's excluded by name is never invited, whatever their partner or a rule says. A guest who's invited by name always is. | verdict |
| A rule invites those whom it names, and the partners or households that it says, within its age limit, unless an exclusion or a lower rule stops it. | verdict |
| Nobody is invited unless they, their partner or a housemate were asked for, and nobody comes with someone who isn't invited. | verdict |
| Only a choice by name gets in a child who's too young for every inviting rule, or anyone whom the lowest rule leaves out. | verdict |
| Guest lists that differ only in what people are known as get the same invitations. | verdict |
| A guest is flagged whenever they aren't invited and their partner or a sibling is, and only then. | fairness |
| A head count has each invited guest exactly once, and nobody else. | family, guests, head_count |
| A card mentions every event that someone it's for may attend, and no other. Each event has just the names of those of them who may. | invitation |
| A paste never adds anyone with a name of two or more words that someone else has. | pasted_names |
| A rule about "all friends", at any age, names everyone whom a paste adds. | pasted_names |
| A paste never removes or renames anyone, splits a pair, or takes anyone out of a household or a group. It isn't given the choices by name, so it can't undo an exclusion. | pasted_names, family |
| Nobody is in two couples. | couples |

## What's only tested

- Which people a rule names: working out who's a first cousin, and matching sides, groups and ages. So is keeping the couple and those who are only on the tree off the list.
- Which spellings are the same name, and the rest of pasting: that new people are added, the households, pairs and groups that people join, and stopping at a name that several have.
- That editing what someone is known as leaves their relatives, household and groups alone, and where that name is shown.
- The reasons that are given, uneven sides, and who's invited to nothing.
- Editing the family, laying out its trees, and putting a card in a link.
- All that the page draws, and its forms, saving, undo, backups and CSV. Page tests compare these with figures that were worked out by hand.

Printing isn't tested.

## The code

site/src/rules has the rules and site/src/tree has the trees' layout, both without vars or views. site/src/wedding.stet holds the open wedding, and site/src/views draws it. In the code, an event is an *occasion* and a rule is a *clause*.

The page uses Stet's look, data table, sortable list, zoomable frame, undo, uploads, icons and widgets. It leaves these parts:

- **extra/tree_view** draws an outline in which each item has one parent. A family has two, and partners, so the trees are SVG.
- **extra/panes** fills a parent of a fixed size. The rules and the trees grow with the wedding, and stack on a phone.
- **The combobox** is used for friend groups. A rule's words and a person's relatives are plain selects, which can be as narrow as their words and bring up a phone's own picker.
