# House Chain Moving Day

This web page helps a conveyancer, the lawyer who handles a home sale, to find moving days for a chain of linked sales. It looks for one day that suits everyone. If there's none, it splits the chain across several days, lists the payments in order, and suggests who could give way. It has no server, and keeps your chains in your browser.

- A **chain** is a line of households, each of which buys the next one's home. The first, at the bottom, only buys, and the last, at the top, only sells.
- **Exchange** is the day on which the contracts become binding. A sale **completes** later, when the money is paid and the keys are handed over.
- A **plan** gives each sale a day. A household whose sale and purchase are on different days has a **gap**, in which it either rents or, if it **buys first**, owns both homes.
- A **pin** fixes a sale to a date that has been agreed, and the rest of the chain is planned around it.
- A **concession** is one or more things to ask of named households, such as shorter notice, that would give a stuck chain a plan, or bring a split chain down to one day.

## Running it

The page is written in Stet, whose pages are experimental, and has only been tried in Chromium.

    stet run --watch    # serves it at http://127.0.0.1:8080 (needs Node 22.15 or later)
    stet test           # most page tests need Chromium
    stet prove

## An example

Ann is buying Bob's home, and Bob is buying Cat's. The example is set in 2099, so that none of its dates has passed when you try it. [A test](site/src/readme_example.tests) follows these steps.

1. Your first visit shows a sample chain. Click its name at the top, and choose "Start a new chain". Set "Exchange of contracts" to 2 March 2099, which is a Monday, and save.
2. Click "Add household" for each of these in turn. Leave the other fields as they are, and save.

   | Name | Home they’re selling | Sale price (£) | Days’ notice | Mortgage offer expires |
   |-|-|-|-|-|
   | Ann | | | | 6 March 2099 |
   | Bob | 1 Birch Row | 300,000 | | |
   | Cat | 2 Cedar Way | 400,000 | 7 | |

3. The page says "No plan works yet", because Ann has to buy by Friday and Cat can't move until the Monday after. Under "Who could give way" are three concessions:
   - Cat: Shorten notice to 4 days
   - Ann: Get the mortgage offer extended to Mon 9 Mar
   - Bob: Rent for 3 nights between homes
4. Suppose that Bob says yes, and click "Agreed" under his. The page now says "Two moving days: Friday 6 March and Monday 9 March".
5. Read the "Order of payments":

   | No. | Date | From | To | For | Price | Waits for |
   |-|-|-|-|-|-|-|
   | 1 | Fri 6 Mar | Ann | Bob | 1 Birch Row | £300,000 | Nothing |
   | 2 | Mon 9 Mar | Bob | Cat | 2 Cedar Way | £400,000 | No. 1, held 3 nights |

From here, you can click a house to change its entries, or click or drag over its days in the calendar to rule them in or out. Click a sale's date, in the calendar or between the houses, to pin or unpin it. Point at a concession to see its plan in the calendar, use "Copy request" to put it in an email, and record the answer with "Agreed" or "Said no".

## What is proved, and what is only tested

Each rule below is listed as one or the other. A **proved** rule holds for every chain and every date. The main promises are proved: no purchase comes before its money or after its mortgage offer expires, nobody has a longer gap than they've agreed to, and each concession names who gives way and leads to a plan that works.

The proofs cover the calculations in site/src/model. Reading what you type, passing on the right chain and day, showing and wording the answers, and storing them are **only tested**. The proofs also say that an answer is right, and not that the page never stops with an error before giving one.

- Page tests work the controls and read back what's shown. The layout in print has only been checked by eye.
- A slow model tries every plan for thousands of chains of up to five households and two weeks, and has to agree on the plans, concessions, rings and conflicts.
- A slow calendar checks every working day from 2000 to 2100, and six of those years are checked against the published bank holidays.
- Generated chains, runs of changes and extreme dates look for errors, and the answers for 15,000 chains are compared with a record of them.

## The rules

[SPEC.md](SPEC.md) leaves some questions open: when notice starts, whether an offer can be used on its last day, which days count, whether a pin overrides a limit, how much "Said no" covers, how many concessions are found, how the ends of a chain are treated, and what happens if someone can't afford the cost of buying first. The answers below were chosen for it, and the owner may want others.

### A plan

A chain has up to 15 households. Its calendar runs for up to 26 weeks from exchange, which is one date for the whole chain.

**Proved:**

- Each sale is on a working day in the calendar, when both sides are free and have had their notice. Notice is counted in calendar days from exchange to a household's first move, whether that's its sale or its purchase.
- No purchase comes after the last day of its buyer's mortgage offer. The offer can be used on that day.
- Nobody rents, or owns both homes, for more nights than they've agreed to.
- Pinned dates are kept, and no other date is before today. A pin overrides nobody's limits, so one that doesn't suit someone leaves the chain stuck.
- The first and last households have no gap, so their nights, loans, costs of buying first and what they owe are ignored.
- If any plan works, the best is found. It has the fewest households with a gap, so the chain is only split if no single day works. Ties go to the fewest loans, then the fewest nights in all the gaps together, then the earliest date for the top sale, and so on down.
- "Looking further ahead would help" is offered just when 26 weeks would give a stuck chain a plan, or a split one fewer gaps. The weeks that it offers give the plan that it promises.
- A weekend is never a working day.

**Only tested:**

- The regular bank holidays of England and Wales aren't working days. The proofs take them from the same code as the planner.
- A ring in the calendar marks each other day to which a sale could be pinned and still leave a plan.
- The page warns if the first household has a home to sell, or the last has a mortgage offer, but plans as if they hadn't.

### Money, and buying first

A buyer's **four figures** are the price that they pay, their money without their sale, what they owe on their home, and their own sale price. A blank figure is unknown. Their **cost of buying first** is one fixed sum for interest, the lender's fee and the extra tax on a second home. It's due on the day of their purchase, however many nights they own both homes, and a later refund of the tax isn't counted.

**Proved:**

- Nobody buys first unless they're **covered**, which takes all three of these:
  1. Their four figures are known.
  2. They can **afford** it, because their own money and their sale price together meet the price, the cost and what they owe. That goes for someone who needs no loan too.
  3. They need no larger a loan than is agreed. The loan that they need is the price and the cost less their own money, or none if that's enough.
- A household that isn't covered is given a reason if it has nights with both homes agreed, or a completed purchase that conflicts with its own sale. The first and last households never are. The reason is the first of the three that fails, with each blank figure, or how much they lack, or the loan that's needed and the one that's agreed.
- Only a household that buys first pays the cost. Changing anyone else's leaves the plan working, with the same loans, though another plan may become the best.
- A buyer is named as **short**, with the exact amount, just when the price and what they owe come to more than their own money and their sale price. For the first household, only the price and their own money count. Nobody is named while a figure in their sum is unknown. The cost isn't in that sum, so it can stop someone buying first who isn't short.

**Only tested:**

- Those who are short are shown with or without a plan. The reasons are shown just when there's no plan, which includes while a date is waiting to be confirmed. Both are printed. Putting a reason right may not be enough to give a plan.
- Any cost is given wherever the page says that someone "would own both homes": below the headline, in a concession's outcome, in a copied request, and in an offer to look further ahead.

### Payments

**Proved:**

- Every sale has one payment, for its price alone, without deposits, redemptions, fees or the cost of buying first. Payments are listed by date, and within a day from the bottom up.
- Each waits for its payer's sale, unless they buy first. Then it carries the loan that they need, which may be less than is agreed, and the payment for their sale repays that same amount.
- A payment is marked "Paid" just when its sale has completed.

### Dates that have passed

**Proved:**

- A date before today only counts once you **confirm** it. In any chain that has a sale, you're asked about just the exchange date and the pins that have passed and aren't confirmed. Until you've answered, there's no plan, ring, concession or offer to look further ahead, and so there are no payments.
- Confirming records that date, and changes nothing else. The confirmation goes if the date changes or the pin goes, and doesn't come back with the date.

**Only tested:**

- "Not yet" opens Chain details for a new exchange date, and "Didn't complete" unpins the sale.
- A confirmation can be undone, and is kept when a chain is saved, copied or downloaded.

### A completed sale

A sale has completed once its pinned date has passed and you've confirmed it.

**Proved:**

- It keeps its buyer, seller and date when you choose another day for it, clear the pins, agree to a concession, or add, remove or reorder households. Another day is turned down just if the sale has completed, and a change of households just if it would part a completed sale's buyer and seller. The chain is then left as it was.
- To correct a mistake, you can unpin it by choosing its own day.
- Nobody is asked to give way over a move that they've made, or to borrow for a completed purchase. They can still be asked to lengthen a gap that hasn't ended.
- Instead, the sale is listed with just the entries that it **conflicts** with, and there's no plan while any is listed. Those can be the exchange date, the weeks to look ahead, a day that isn't a working day, either side's days or notice, the buyer's mortgage offer or nights of renting, the seller's nights with both homes, or an earlier sale that hadn't completed by then.
  - A sale before exchange also conflicts with the notice of either side that needs any.
  - Nights are only counted between sales that are both confirmed, so a household's nights with both homes are checked when its own sale completes.
  - A covered household's purchase doesn't conflict with its own sale's being later, or with any sale below that. Nor does a completed sale further up, since its money didn't have to come from below that household.
  - Amounts are never listed. If someone who has bought first isn't covered, the conflict names their own sale.
- If nothing is listed and everything is confirmed, the sale keeps every rule of a plan, apart from any nights with both homes that are still to be checked.

**Only tested:**

- Nothing else loses it, including "Pin all dates", except Undo, Redo or deleting the chain. Either side's name and other entries can still be corrected.
- When a change is turned down, any form stays open, and the sale is named. If there are several, the lowest is.
- It has no rings. Its conflicts are shown even while other dates are waiting to be confirmed, and then no concession is offered.

### Concessions

**Proved:**

- A stuck or split chain gets from one to three if the calendar has any way out that keeps these rules. A chain that fits one day gets none.
- Each names at least one household, only loosens limits that have been set, and moves no sale into the past. Wherever its plan goes past a household's limit, it asks that household to go at least that far.
- Each shows the very plan that you'll get once it's agreed. For a split chain, that plan has one day and moves no pin. For a stuck chain, it may move a pin.
- None asks a household about a subject, such as its dates or its notice, on which it has said no.
- A larger loan, or more nights with both homes, is only asked of a household that can afford to buy first. The loan is just what they'd need.
- Agreeing changes just what was asked for, and no other limit, figure, pin or refusal.

**Only tested:**

- A concession asks for no more than it needs, and doesn't repeat an earlier one. Those that move the fewest pins come first, and then those with the fewest asks. The rest of the order is a judgment, made by `burden` in [concessions.stet](site/src/model/concessions.stet).
- The search for a second and a third is limited, and can miss one.
- Moving a pin names both the buyer and the seller. The proofs only cover asking the seller.
- "Said no" is recorded for that household and that subject, until you choose "Ask again".

### Advice when there's nothing to ask for

**Only tested:**

- The page advises looking further ahead if the calendar is under 26 weeks, removing a pin if a sale that hasn't completed has one, and going back to someone if anyone has said no. It doesn't check that these would help.
- A split chain with a completed sale is told instead that a single day is no longer possible.
- Once 26 weeks from exchange have passed, a chain with no plan is told that this is the limit, and that moving the exchange date restarts everyone's notice. It isn't advised to look further ahead, however short its calendar is.

### Entering, changing and keeping a chain

**Proved:**

- Pinning a sale changes nobody's limits, and no other sale's pin. "Clear pins" removes the pin of every sale that hasn't completed. Reordering keeps a pin just when its sale keeps its buyer.
- A household's listed days are either those that it can't move on, or the only ones that it can. In its form each choice keeps its own days, including any that are typed but not yet added, so changing back restores them. Marking, listing or unlisting days changes no other day.
- Saving or deleting one chain leaves the others alone. Your change to a chain is turned down just if another tab has changed or deleted that chain since you saw it.

**Only tested:**

- The other choice of listed days starts with none, and only the chosen list is saved. The choice can't be changed while a field is half typed.
- An amount is in whole pounds, and may have a £ in front. Commas are optional, but if there are any, they have to mark off every three digits from the right. A blank loan, cost or number of nights is 0.
- Listed days, an offer's last day and the exchange date show their year when it isn't this one.
- Changes can be undone until you reload or open another chain, or another tab changes that one.
- The browser asks before you leave the page with work unsaved, but Escape cancels a form without asking.
- A chain can be printed, copied, or downloaded for a colleague to open. One from an earlier version of the page still opens, and has nothing confirmed if that version didn't ask.

## Known limits

- **A plan that works isn't proof that everyone can pay.** Someone who's short, or whose figures are unknown, is still planned to buy once they've sold, and the next household's loan assumes that they will. A blank figure hides even a shortfall that's certain.
- **A sale that can't pay off its own mortgage isn't named,** unless its seller is short overall. The page can't tell how much of their money only arrives with their purchase, and it takes the last household's debt without a warning.
- **The best plan needn't be the cheapest,** since amounts aren't compared. One night with both homes and no loan beats two nights' renting, whatever it costs.
- **Today counts until midnight,** with no bank cut-off. A sale that completed this morning can't be confirmed until tomorrow, and until then a concession may ask to move it.
- **One-off or moved bank holidays aren't known,** and a chain has no closed days of its own. If you mark one as unavailable, a concession may still ask for it.
- **Some chains can't be planned:** one that branches, or one that's still under way more than 26 weeks after exchange, as a new build may be.
- **A copied request can give away a client's borrowing,** since it says what loan is agreed at present.
- **Chains can be hard to tell apart or get back.** A file that's opened twice gives two with the same name. Deleting can't be undone, and goes ahead even if another tab has just changed that chain. If the browser's saved text is damaged, every chain goes, and so does the warning at the next change. The text is kept, but the page has no way to reach it.
- **A browser that crashes can lose the last minute or so of changes** without a word, because it delays writing them to disk.
- **A long calendar prints in one piece,** so it's cramped beyond about six weeks, and at 26 its dates can't be read. With long names and loans, the payments can run past their border.

## The code

| In site/src | What it holds |
|-|-|
| model/ | It has the calculations, with no vars or views. They're proved against [rules.stet](site/src/model/rules.stet) for a plan, [concession_rules.stet](site/src/model/concession_rules.stet) for a concession, and [chain_rules.stet](site/src/model/chain_rules.stet) for a change to a chain. |
| wording/ | It puts the model's answers into sentences, with a file for each kind. |
| desk.stet | It has the state, saves each change, and says why if one is turned down. |
| views/ | They draw the page, and keep only their own labels, hints and questions. |

A file's tests are beside it. The page tests of a subject that crosses several views, such as buying_first.tests, are at the top of site/src, with the steps that all page tests share in page_helpers.tests. In the code, a household *refuses* a concession, and the page *turns down* a change.

The page uses Stet's look, icons, data_table, sortable, undo, dialog, menus, toasts, tooltips and shortcuts. The calendar doesn't use data_table or its grid, which show one kind of record with a column for each field. Its columns are dates, its rows are of two kinds, and a line is drawn across them. The page leaves out uploads too, since its one file is chosen from a menu item and is never sent anywhere.
