# House Chain Moving Day

A web page that finds a completion date for a chain of linked home sales. If no single day suits everyone, it splits the chain and says who would rent in between, or buy first and own both homes. It lists the payments in order, and up to three concessions that would get a stuck chain moving or bring a split one down to one day. It has no server, and keeps your chains in your browser.

It's written in Stet, whose pages are experimental, and has only been tried in Chromium.

    stet run --watch    # serves it at http://127.0.0.1:8080 (needs Node 22.15 or later)
    stet test           # most page tests need Chromium
    stet prove

## Using it

1. The first visit shows an example. Start your own chain from the menu at the top, and add its households from the first buyer to the last seller.
2. Click a house to set its dates, notice, mortgage offer, money, and the nights that it would rent or own both homes. You can also click or drag over its days in the calendar.
3. Pin dates as they're agreed, and the rest is planned around them. A ring in the calendar marks another day that would work.
4. Point at a concession to see its plan in the calendar. Copy it into an email, and then record "Agreed" or "Said no".
5. Once the exchange date or a pin has passed, say whether it happened. There's no plan, payment, concession or ring until you have.

Changes to a chain can be undone until you reload or open another chain, or another tab changes that one. The browser asks before you leave the page with work unsaved, but Escape cancels a form without asking. A chain can be printed, copied, or downloaded for a colleague to open. A long calendar prints in one piece, so it's cramped beyond about six weeks, and at 26 its dates can't be read.

A household's listed days are either those that it can't move on, or the only ones that it can. Changing that choice starts with no days listed, and changing back before you save restores the earlier list. Dates that are typed but not yet added go with their list, and only the chosen list is saved. The choice can't be changed while a field is half typed.

An amount is in whole pounds, and may have a £ in front. Commas are optional, but if there are any, they have to mark off every three digits from the right.

A household's listed days, an offer's last day and the exchange date show their year when it isn't this one.

## Buying before selling

- **A household's four figures** are the price that it pays, its money without its sale, what it owes on its home, and its own sale price. A blank is unknown. A blank loan, cost or nights are 0.
- **A buyer is short** if the price that they pay, plus what they owe, is more than their own money plus their sale price. For the first household, only the price that they pay and their own money count. The page names everyone who's short, with or without a plan, unless a figure in their sum is unknown. That doesn't stop a plan in the usual order.
- **Interest, the lender's fee and the extra tax on a second home belong in "Cost of buying first".** It's one fixed sum, however many nights they own both homes, and is due on the day of their purchase. A later refund of the tax isn't counted. Only a household that buys first pays it, so it never changes who's named as short, or by how much.
- **The loan that they need** is the price that they pay, plus that cost, less their own money, or none if that's enough.
- **They can afford to buy first** if all four figures are known, and their own money and sale price together meet the price that they pay, that cost and what they owe. So a cost can stop someone buying first who isn't short, whatever loan is agreed.
- **They're covered** if they can afford it, and need no more loan than is agreed. Only then can they buy before they sell, by no more than their nights with both homes. Their purchase is then their first move, so their notice has to have run by that day.
- **Whenever there's no plan, the page says why a household can't buy first,** if it isn't covered and either has nights with both homes agreed or has a completed purchase that conflicts with its own sale. It gives the first reason that applies: each of the four figures that's blank; how much they lack to afford it, cost included; or the loan that they need and the one that's agreed. That's shown in print too, and while a question is open, but never for the first or last household. Putting it right may not be enough to give a plan.
- **The best plan** has the fewest households with a gap, whether they rent or own both homes. Ties go to the fewest loans, then the fewest nights in all gaps together, then the earliest date for the top sale, and so on down. Looking further ahead is offered when it gives a plan, or fewer gaps.
- **Payments** are listed by date, and within a day from the bottom up. Each waits for its payer's sale, unless the purchase comes first. Then it shows the loan that's needed, which may be less than is agreed, and the payment for their sale shows it being repaid.
- **A concession** can ask for a larger loan, or for more nights with both homes, but only of a household that can afford to buy first.
- **Any cost is given** wherever the page says that someone "would own both homes": below the headline, in a concession's outcome, in a copied request, and in an offer to look further ahead. A payment's price is just the price.

## Dates that have passed

- **A date before today only counts once you confirm it.** The page asks about the exchange date and each pin, in any chain that has a sale. "Not yet" opens Chain details for a new date, and "Didn't complete" unpins the sale.
- **A confirmation belongs to its date.** It goes if the date changes or the pin goes, and doesn't come back with the date. It can be undone, and is kept when a chain is saved, copied or downloaded. A chain from an earlier version of the page has nothing confirmed.
- **A completed sale** has its payment marked "Paid". It has no rings, and "Clear pins" leaves it. To correct a mistake, unpin it by itself, by clicking its date in the calendar or between the houses.
- **It keeps its buyer, seller and date** until you unpin it, use Undo or Redo, or delete the chain. Another day for it is refused, and so is any adding, removing or reordering that would part its buyer and seller. Nothing changes, any form stays open, and the sale is named, or the lowest if there are several. Either side's name and other entries can still be corrected.
- **Nobody is asked to move a completed sale, or to give way over it.** If it conflicts with an entry, the page names both, even while other questions are open, and there's no plan until one is corrected. The entry may be the exchange date, the weeks to look ahead, either side's days or notice, the buyer's mortgage offer or nights, or any earlier sale that hadn't completed by then. A sale on a day that isn't a working day is named too.
- A sale before exchange also conflicts with the notice of either side that needs any. Nights are only counted between sales that you've confirmed.
- **A covered household's completed purchase** doesn't conflict with its own sale's being later, or with any sale below that. Nor does a completed sale further up, since its money didn't have to come from below that household.
- Until that household's sale completes, it can be asked for more nights with both homes. After that, too many nights is a conflict, and is named under that sale. Nobody is asked for a loan on a completed purchase.

## When there's nothing to ask for

- **The page only advises what you could do:** looking further ahead if the calendar is under 26 weeks, removing a pin if a sale that hasn't completed has one, and going back to someone if anyone has said no. It doesn't check that these would help. An offer headed "Looking further ahead would help" has been checked.
- **A split chain with a completed sale** says instead that a single day is no longer possible.
- **Once 26 weeks from exchange have passed,** a chain with no plan says that this is the limit, and that moving the exchange date restarts everyone's notice. It isn't advised to look further ahead, however short its calendar is.

## Questions that the brief leaves open

- **What if the cost of buying first is more than a household has to spare?** Then it doesn't buy first, and isn't asked to, since its sale couldn't both pay off what it owes and repay the loan. That goes for someone who needs no loan too, if the cost would leave too little to pay off what they owe. They aren't named as short. If there's no plan, the page can say how much they lack, as above.
- **When does notice start?** At exchange of contracts, which is one date for the whole chain. It's counted in calendar days.
- **Can an offer be used on the day that it expires?** Yes.
- **Which days count?** Working days in England and Wales. The regular bank holidays are worked out, but one-off or moved ones aren't known, and a chain has no closed days of its own. If you mark one as unavailable, a concession may still ask for it. Today counts until midnight, with no bank cut-off.
- **Does a pin override anyone's limits?** No. A pin that doesn't suit someone leads to a concession.
- **How much does "Said no" cover?** That household and that subject, such as its dates or its notice, until you choose "Ask again".
- **Are there always three concessions if three exist?** No. The first is always found, and the second and third are best effort.
- **What about the ends of the chain?** The first household only buys and the last only sells. The page warns if the first has a home to sell or the last has a mortgage offer, but plans as if they hadn't. Neither has a gap, so their nights, loans, costs of buying first and what they owe are ignored. Chains that branch aren't covered.

A chain has up to 15 households, and its calendar up to 26 weeks. A payment shows the sale's price and any bridging loan, and not deposits, redemptions or fees.

## The rules that it keeps

[rules.stet](site/src/model/rules.stet) says what it means for a plan to work, and [concession_rules.stet](site/src/model/concession_rules.stet) what may be asked of a household. Below, a "gap" is time spent renting or owning both homes, and a date that has passed is "confirmed" once you've said that it happened.

**Proved of the plan:**

- Nobody buys before they sell unless they're covered: their own money and agreed loan pay the price and the cost of buying first, and their sale price repays both that loan and what they owe.
- No purchase comes after its buyer's mortgage offer expires.
- Nobody is between homes, or owns both, for more nights than they've agreed to.
- Each sale is on a working day in the calendar, when both sides are free and have had their notice.
- Pinned dates are kept, and no other date is in the past.
- There's no plan, ring, concession or offer to look further ahead until the exchange date and every pin that has passed are confirmed. You're asked about just the ones that aren't.
- After that, if any plan works within the calendar, the best one is found. It has the fewest households with a gap, so the chain is only split if no single day works. Ties go to the fewest loans, then the fewest nights, then the earliest dates from the top sale down. The best plan needn't be the cheapest, since amounts aren't compared.
- Looking further ahead is offered just when 26 weeks would give a stuck chain a plan, or a split one fewer gaps. The weeks that it offers give the plan that it promises.

**Proved of the money:**

- Every sale has one payment. They're listed by date, and within a day from the bottom up.
- Anyone who is selling is paid before they pay, unless they buy first. Then they borrow just what they need, and repay the same amount from their sale.
- A payment is marked as paid just when its date has passed and you've confirmed it.
- A buyer whose figures are known is listed as short just when they are, with the exact amount. The cost of buying first isn't counted in that.
- Only a household that buys first is charged that cost. Changing anyone else's leaves the plan working, with the same loans, though another plan may become the best.
- With a cost of 0, the loan is just the part of the price that their own money doesn't meet.
- If no household has both its own money and what it owes filled in, nobody buys first.
- A reason why a household can't buy first is found for just the households described above. It's the first that applies, with every blank figure or the exact amounts, and no plan that works has that household buy first. That it's shown just when there's no plan is only tested.

**Proved of the concessions:**

- Each names at least one household, only loosens limits that have been set, and asks for nothing that's been refused. That it asks for no more than it needs is only tested.
- Each shows the plan that you'll get once it's agreed, and that plan keeps the rules above. For a split chain, it has one day and moves no pin.
- Wherever that plan goes past a household's limit, the concession asks that household to go at least that far.
- A loan, or nights with both homes, are only asked of a household that can afford to buy first. The loan is just what they'd need, including the cost.
- A completed sale stays where it is, and no other is moved into the past. Nobody has to give way over a move that they've made, or borrow more for a completed purchase. They can still be asked to lengthen a gap that hasn't ended.
- Agreeing to one changes just what it asked for. All other limits, figures, pins and refusals stay as they were.
- Once everything is confirmed, a stuck or split chain gets at least one if the calendar has any way out that keeps these rules. For a stuck chain, that includes moving a pin. A chain that already fits one day gets none.

**Proved of a completed sale's conflicts:**

- An entry is listed just when the sale's date breaks the rule for it, and no plan works while any is listed. Amounts are never listed: if a buyer who bought first isn't covered, the conflict names their own sale.
- If none is listed and everything is confirmed, that sale keeps every rule of a plan. The exception is its buyer's nights with both homes, which are checked when their own sale completes.

**Proved of changes to a chain:**

- Confirming a date records that date, and changes nothing else.
- When you set the exchange date, pin, reorder or agree to move a pin, a confirmation is kept just if its date stays.
- "Clear pins" removes every pin except those of completed sales.
- Pinning a sale changes nobody's limits, and no other sale's pin.
- Choosing another day for a sale, clearing pins, and adding, removing or reordering households all leave each completed sale with its buyer, seller and date. Choosing its own day unpins it.
- Another day is refused just if the sale has completed, and adding, removing or reordering just if it would part a completed sale's buyer and seller. A refused change leaves the chain as it was. Which sale is named is only tested.
- Reordering that's accepted keeps a pin just when its sale keeps its buyer.
- Marking, listing or unlisting a household's days changes no other day.
- Changing what the listed days mean leaves each choice with the days that were entered for it. That the other choice starts with none, and that only the chosen days are saved, is only tested.
- Saving or deleting one chain leaves the others alone.
- If another tab has changed or deleted a chain since you saw it, your change to it is refused, and otherwise it's accepted. Deleting a chain has no such check.

**Where the proofs stop:**

- A plan that works isn't proof that everyone can pay. Someone who's short, or whose figures are unknown, is still planned to buy once they've sold. A loan's repayment also assumes that the borrower's own buyer pays.
- The proofs are about the calculations in site/src/model. Reading what you type, passing on the right chain and day, showing the answers and storing them in the browser are only tested.
- A weekend is proved never to be a working day. Bank holidays are only tested, and the rules take them from the same code as the planner.
- They say that an answer is right, but not that the page never stops with an error before giving one. Tests look for that, with generated chains and extreme dates.
- Moving a pin needs both sides of the sale. The proofs only cover asking the seller, and that the page names the buyer too is only tested.

**Only tested:**

- Against a slow calendar: every working day from 2000 to 2100. Six of those years are also checked against the published bank holidays.
- Against a slow model that tries every plan: none of a concession's asks can be left out, and its nights with both homes are just what its plan needs; those that move the fewest pins come first, and then those with the fewest asks; none repeats an earlier one; the rings are on the right days, and a completed sale has none; and a conflict is listed just when the completed sales fit no plan, and then there's no concession. Its chains have up to five households and two weeks, with figures and costs and without, some over Easter, Christmas or a leap day, and today is anywhere from before exchange to after the calendar's end.
- Against the build before anyone could buy first: 5,000 of the chains without figures have the same plans, payments and concessions, in the same order.
- Against the build before buying first had a cost: 5,000 of the chains with figures but no cost have the same plans, payments, loans, shortfalls and concessions.
- Against the build before the page said why someone can't buy first: 5,000 of the chains with figures and costs have the same plans, payments, loans, shortfalls and concessions.
- By drawn cases: no run of changes to the pins and the order loses a completed sale, including "Pin all dates" and "Agreed"; an amount is saved just when its commas and £ are in place, for every mix of up to eight characters; and each piece of advice is given just when it applies.
- By examples: the rest of the concessions' order, which is a judgment, in `burden` in [concessions.stet](site/src/model/concessions.stet), and that a second and a third are found. The search for those two is limited, and can miss one.
- Everything that the page shows and does, including the wording of each question, conflict, reason, refusal and concession, where a cost is mentioned, the years in dates, what "Agreed" and "Said no" save, the forms, opening a file, where a household is added and which is removed, storage, undo and two tabs at once. The layout in print has only been checked by eye, on a screen and as PDFs.

## The code

site/src/model has the rules, with no vars or views. site/src/desk.stet has the state, and site/src/views draws it.

The page uses Stet's look, icons, data_table, sortable, undo, dialog, menus, toasts, tooltips and shortcuts. The calendar doesn't use data_table or its grid, which show one kind of record with a column for each field. Its columns are dates, its rows are of two kinds, and a line is drawn across them. It leaves out uploads too, since its one file is chosen from a menu item and is never sent anywhere.
