# House Chain Moving Day

A web page that finds a completion date for a chain of linked home sales. If no single day suits everyone, it splits the chain and says who would rent in between, or buy first and own both homes. It lists the payments in order, and up to three concessions that would get a stuck chain moving or bring a split one down to one day. It has no server, and keeps your chains in your browser.

It's written in Stet, whose pages are experimental, and has only been tried in Chromium.

    stet run --watch    # serves it at http://127.0.0.1:8080 (needs Node 22.15 or later)
    stet test           # most page tests need Chromium
    stet prove

## Using it

1. The first visit shows an example. Start your own chain from the menu at the top, and add its households from the first buyer to the last seller.
2. Click a house to set its dates, notice, mortgage offer, money, and the nights that it would rent or own both homes. You can also click or drag over its days in the calendar.
3. Pin dates as they're agreed, and the rest is planned around them. A ring in the calendar marks another day that would work.
4. Point at a concession to see its plan in the calendar. Copy it into an email, and then record "Agreed" or "Said no".
5. Once the exchange date or a pin has passed, say whether it happened. There's no plan, payment, concession or ring until you have.

Changes to a chain can be undone until you reload or open another chain, or another tab changes that one. The browser asks before you leave the page with work unsaved, but Escape cancels a form without asking. A chain can be printed, copied, or downloaded for a colleague to open. A long calendar prints in one piece, so it's cramped beyond about six weeks, and at 26 its dates can't be read.

A household's listed days, an offer's last day and the exchange date show their year when it isn't this one.

## Buying before selling

- **A household's four figures** are the price that it pays, its money without its sale, what it owes on its home, and its own sale price. A blank is unknown. A blank loan, cost or nights are 0.
- **A buyer is short** if the price that they pay, plus what they owe, is more than their own money plus their sale price. For the first household, only the price that they pay and their own money count. The page names everyone who's short, with or without a plan, unless a figure in their sum is unknown. That doesn't stop a plan in the usual order.
- **Interest, the lender's fee and the extra tax on a second home belong in "Cost of buying first".** It's one fixed sum, however many nights they own both homes, and is due on the day of their purchase. A later refund of the tax isn't counted. Only a household that buys first pays it, so it never changes who's named as short, or by how much.
- **The loan that they need** is the price that they pay, plus that cost, less their own money, or none if that's enough.
- **They can afford to buy first** if all four figures are known, and their own money and sale price together meet the price that they pay, that cost and what they owe. So a cost can stop someone buying first who isn't short, whatever loan is agreed.
- **They're covered** if they can afford it, and need no more loan than is agreed. Only then can they buy before they sell, by no more than their nights with both homes. Their purchase is then their first move, so their notice has to have run by that day.
- **The best plan** has the fewest households with a gap, whether they rent or own both homes. Ties go to the fewest loans, then the fewest nights in all gaps together, then the earliest date for the top sale, and so on down. Looking further ahead is offered when it gives a plan, or fewer gaps.
- **Payments** are listed by date, and within a day from the bottom up. Each waits for its payer's sale, unless the purchase comes first. Then it shows the loan that's needed, which may be less than is agreed, and the payment for their sale shows it being repaid.
- **A concession** can ask for a larger loan, or for more nights with both homes, but only of a household that can afford to buy first.
- **Any cost is given** wherever the page says that someone "would own both homes": below the headline, in a concession's outcome, in a copied request, and in an offer to look further ahead. A payment's price is just the price.

## Dates that have passed

- **A date before today only counts once you confirm it.** The page asks about the exchange date and each pin, in any chain that has a sale. "Not yet" opens Chain details for a new date, and "Didn't complete" unpins the sale.
- **A confirmation belongs to its date.** It goes if the date changes or the pin goes, and doesn't come back with the date. It can be undone, and is kept when a chain is saved, copied or downloaded. A chain from an earlier version of the page has nothing confirmed.
- **A completed sale** has its payment marked "Paid". It has no rings, and "Clear pins" leaves it. To correct a mistake, unpin it by itself.
- **Nobody is asked to move a completed sale, or to give way over it.** If it conflicts with an entry, the page names both, even while other questions are open, and there's no plan until one is corrected. The entry may be the exchange date, the weeks to look ahead, either side's days or notice, the buyer's mortgage offer or nights, or any earlier sale that hadn't completed by then. A sale on a day that isn't a working day is named too.
- A sale before exchange also conflicts with the notice of either side that needs any. Nights are only counted between sales that you've confirmed.
- **A covered household's completed purchase** doesn't conflict with its own sale's being later, or with any sale below that. Nor does a completed sale further up, since its money didn't have to come from below that household.
- Until that household's sale completes, it can be asked for more nights with both homes. After that, too many nights is a conflict, and is named under that sale. Nobody is asked for a loan on a completed purchase.

## Questions that the brief leaves open

- **What if the cost of buying first is more than a household has to spare?** Then it doesn't buy first, and isn't asked to, since its sale couldn't both pay off what it owes and repay the loan. That goes for someone who needs no loan too, if the cost would leave too little to pay off what they owe. They aren't named as short, and the page doesn't say that the cost is the reason.
- **When does notice start?** At exchange of contracts, which is one date for the whole chain. It's counted in calendar days.
- **Can an offer be used on the day that it expires?** Yes.
- **Which days count?** Working days in England and Wales. The regular bank holidays are worked out, but one-off or moved ones aren't known, and a chain has no closed days of its own. If you mark one as unavailable, a concession may still ask for it. Today counts until midnight, with no bank cut-off.
- **Does a pin override anyone's limits?** No. A pin that doesn't suit someone leads to a concession.
- **How much does "Said no" cover?** That household and that subject, such as its dates or its notice, until you choose "Ask again".
- **Are there always three concessions if three exist?** No. The first is always found, and the second and third are best effort.
- **What about the ends of the chain?** The first household only buys and the last only sells. The page warns if the first has a home to sell or the last has a mortgage offer, but plans as if they hadn't. Neither has a gap, so their nights, loans, costs of buying first and what they owe are ignored. Chains that branch aren't covered.

A chain has up to 15 households, and its calendar up to 26 weeks. A payment shows the sale's price and any bridging loan, and not deposits, redemptions or fees.

## The rules that it keeps

[rules.stet](site/src/model/rules.stet) says what it means for a plan to work, and [concession_rules.stet](site/src/model/concession_rules.stet) what may be asked of a household. They read a household's listed days and refusals for themselves, and not through the code that they judge.

**Proved of the plan:**

- Nobody buys before selling unless their own money and agreed loan pay the whole price and the cost of buying first, and their sale repays that loan once what they owe is paid off. No purchase comes after its buyer's mortgage offer expires.
- Nobody is between homes, or owns both, for more nights than they've agreed to.
- Each sale is on a working day in the calendar, when both sides are free and have had their notice.
- Pinned dates are kept, and no other date is in the past.
- There's no plan, ring or offer to look further ahead until the exchange date and every pin that has passed are confirmed for those very dates. You're asked about just the ones that aren't.
- The payments that are marked as paid are just those in the past, and you've confirmed each.
- Once everything is confirmed, if any plan works within the calendar, one is found, and no other has fewer households with a gap. So the chain is only split if no single day there works. Ties go to the fewest loans, then to the fewest nights, and then to the earliest dates from the top sale down.
- In a chain without the new figures, nobody buys first, and plans are ranked as they were before.
- A household that sells first or moves in one day is never charged that cost, and nor is the first or the last. Whatever theirs is, the plan still works, with the same loans.
- A household with no cost is covered just when it was before there were costs, and needs the same loan.
- Every sale has one payment, and they're listed by date, and within a day from the bottom up. Anyone who is selling is paid before they pay, unless they're covered and buy first. Then their payment has just the loan that they need, and the payment for their sale repays the same amount.
- Everyone who's short is listed, with the exact amount, and nobody else is. No cost of buying first changes that.
- Looking further ahead is offered just when 26 weeks would give a stuck chain a plan, or a split one fewer gaps. The weeks that it offers give the very plan that it promises.

**Proved of the concessions:**

- There are none while a date that has passed is unconfirmed.
- Each names at least one household, only loosens limits that they really have, and asks for nothing that's been refused.
- Each comes with the very plan that the planner gives once it's granted, which keeps the rules above. For a split chain, that plan has one day and moves no pin.
- If that plan goes past a household's limit, the concession asks that household to go at least that far.
- A loan, or nights with both homes, are only asked of a household that can afford to buy first. The loan is just what they'd need for that, with its cost.
- A completed sale stays where it is, and no other is moved into the past. No concession's plan depends on anyone giving way over a day that has passed, or on a new loan for a completed purchase. Nights with both homes can be asked for until the household's own sale completes.
- Granting one gives just what was asked for. Everyone's other limits, figures, pins and refusals stay as they were, whether they're named or not.
- Once everything is confirmed, a stuck or split chain gets at least one whenever there's a way out in the calendar that keeps to all of this, even if a stuck chain's only way out is to move a pin. A chain that already fits one day gets none.

**Proved of a completed sale's conflicts:**

- An entry is listed just when the sale's date breaks the rule for it, and no plan works while any is listed.
- If none is listed and everything is confirmed, that sale keeps every rule of a plan, apart from a covered buyer's nights with both homes. Those are kept too once the buyer's own sale has completed with none listed.

**Proved of changes to a chain:**

- A yes records the date that was asked about, and changes nothing else. Setting the exchange date, pinning and reordering keep a confirmation just when its date stays. A concession that moves a pin drops its confirmation, and keeps the others.
- "Clear pins" removes every pin except those of completed sales.
- Pinning a sale changes nobody's limits, and no other sale's pin. Reordering keeps a pin just when its sale keeps its buyer.
- Marking, listing or unlisting a household's days changes no other day.
- Saving or deleting a chain leaves alone those with other ids. A save goes through just when the saved chain is still the one that you were looking at, and otherwise changes nothing.

**Where the proofs stop:**

- They're about the functions in site/src/model. That the page passes them the right chain and day, and shows what they return, is only tested.
- A weekend is proved never to be a working day. Which weekdays are working days is only tested, and the rules take that from the same code as the planner.
- They cover the calls that return. The planner, the payments, the shortfalls, the shortlist and `granted` aren't proved never to panic, so tests look for that, with generated chains and extreme dates. Each concession is also checked on every call, and that check is proved to pass.
- A pin's concession is recorded against its seller. That the page names the buyer too is only tested.

**Only tested:**

- Against a slow calendar: every working day from 2000 to 2100. Six of those years are also checked against the published bank holidays.
- Against a slow model that tries every plan: none of a concession's asks can be left out, and its nights with both homes are just what its plan needs; those that move the fewest pins come first, and then those with the fewest asks; none repeats an earlier one; the rings are on the right days, and a completed sale has none; and a conflict is listed just when the completed sales fit no plan, and then there's no concession. Its chains have up to five households and two weeks, with figures and costs and without, some over Easter, Christmas or a leap day, and today is anywhere from before exchange to after the calendar's end.
- Against the build before anyone could buy first: 5,000 of the chains without figures have the same plans, payments and concessions, in the same order.
- Against the build before buying first had a cost: 5,000 of the chains with figures but no cost have the same plans, payments, loans, shortfalls and concessions.
- By examples: the rest of the concessions' order, which is a judgment, in `burden` in [concessions.stet](site/src/model/concessions.stet), and that a second and a third are found. The search for those two is limited, and can miss one.
- Everything that the page shows and does, including the wording of each question, conflict and concession, where a cost is mentioned, the years in dates, what "Agreed" and "Said no" save, the forms, opening a file, adding and removing households, storage, undo and two tabs at once. The print styles have only been tried on a screen.

## The code

site/src/model has the rules, with no vars or views. site/src/desk.stet has the state, and site/src/views draws it.

The page uses Stet's look, icons, data_table, sortable, undo, dialog, menus, toasts, tooltips and shortcuts. The calendar doesn't use data_table or its grid, which show one kind of record with a column for each field. Its columns are dates, its rows are of two kinds, and a line is drawn across them. It leaves out uploads too, since its one file is chosen from a menu item and is never sent anywhere.
