# House Chain Moving Day

A web page that finds a completion date for a chain of linked home sales. If no single day suits everyone, it splits the chain and says who would rent in between. It lists the payments in order, and up to three concessions that would get a stuck chain moving or bring a split one down to one day. It has no server, and keeps your chains in your browser.

It's written in Stet, whose pages are experimental, and has only been tried in Chromium.

    stet run --watch    # serves it at http://127.0.0.1:8080 (needs Node 22.15 or later)
    stet test           # most page tests need Chromium
    stet prove

## Using it

1. The first visit shows an example. Start your own chain from the menu at the top, and add its households from the first buyer to the last seller.
2. Click a house to set its dates, notice, mortgage offer and the nights that it would rent. You can also click or drag over its days in the calendar.
3. Pin dates as they're agreed, and the rest is planned around them. A ring in the calendar marks another day that would work.
4. Point at a concession to see its plan in the calendar. Copy it into an email, and then record "Agreed" or "Said no".

Changes to a chain can be undone. A chain can be printed, copied, or downloaded for a colleague to open.

## Questions that the brief leaves open

- **When does notice start?** At exchange of contracts, which is one date for the whole chain. It's counted in calendar days.
- **Can an offer be used on the day that it expires?** Yes.
- **Which days count?** Working days in England and Wales. The regular bank holidays are worked out, but one-off or moved ones aren't known.
- **Does a pin override anyone's limits?** No. A pin that doesn't suit someone leads to a concession. A pin whose date has passed is taken to be a completed sale, and nobody is asked to move it.
- **How much does "Said no" cover?** That household and that subject, such as its dates or its notice, until you choose "Ask again".
- **What about the ends of the chain?** The first household only buys and the last only sells. The page warns if the first has a home to sell or the last has a mortgage offer. Chains that branch, and bridging loans, aren't covered.

A chain has up to 15 households, and its calendar up to 26 weeks. A payment shows the sale's price, and not deposits, redemptions or fees.

## The rules that it keeps

[rules.stet](site/src/model/rules.stet) says what it means for a plan to work.

**Proved,** for any answer that the planner gives:

- No purchase comes before the sale that pays for it, or after its buyer's mortgage offer expires.
- Nobody is between homes for more nights than they've agreed to.
- Each sale is on a working day in the calendar, when both sides are free and have had their notice. Which days are working days, and how a household's listed days are read, is only tested.
- Pinned dates are kept, and no other date is in the past.
- If any plan works within the calendar, one is found, and no other has fewer households moving twice. So the chain is only split if no single day there works.
- In the order of payments, anyone who is selling is paid before they pay.

**Checked on every call,** by a check that's proved: each concession names at least one household, asks for nothing that's been refused, and comes with a plan that keeps the rules above once it's granted. If the search ever proposed one that didn't, the page would report an error and not show it. It's also proved that granting a concession changes no household but those that it names.

**Only tested:**

- Against a slow model that tries every plan for small chains: ties go to the fewest nights and then the soonest finish; a concession is found whenever one that leaves the pins alone exists; none of a concession's asks can be left out; and the rings are on the right days.
- By examples: the order of the concessions. Moving a pin comes last, fewer asks come before more, and the rest is a judgment, in `burden` in [concessions.stet](site/src/model/concessions.stet).
- Everything that the page shows and does, including the wording of each concession and that "Agreed" does what it says, the offer to look further ahead, the forms, saving, undo and two tabs at once. The print styles have only been looked at on a screen, and a calendar of more than about six weeks will be cramped on paper.

## The code

site/src/model has the rules, with no vars or views. site/src/desk.stet has the state, and site/src/views draws it.

The page uses Stet's look, icons, data_table, sortable, undo, dialog, menus, toasts, tooltips and shortcuts. The calendar doesn't use data_table or its grid, which show one kind of record with a column for each field. Its columns are dates, its rows are of two kinds, and a line is drawn across them. It leaves out uploads too, since its one file is chosen from a menu item and is never sent anywhere.
