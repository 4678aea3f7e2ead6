# Reviews

## 8 January 2027, at 01346bb

**No bug found.** The built page was tried in Chromium, with real clicks and keys.

- **The rules, proved ones included:** 400 random chains of 3 to 15 households over 3 to 8 weeks, with costs, pins, refusals, completed sales and bank holidays. Every plan and payment matched a separate planner. All 543 concessions gave the outcome that they promised, and Undo brought the earlier plan back.
- **One chain from start to finish:** buying first, a sale that slipped, more nights agreed, and both sales paid.
- **Doing things twice:** double clicks, a held Enter, and the same file opened twice.
- **Entries:** odd names, the largest amounts, half-typed and impossible dates, and Ctrl+Z inside a form.
- **Saved work:** reloads, two tabs, a chain deleted under an open form, a missed change, and files and storage cut short.
- **Size and paper:** 15 households over 26 weeks answer in under a second. Six-week chains of 3, 5 and 15 households print legibly as A4 PDFs.

### For the owner to decide

Each of these was seen and could hurt a user, but breaks no stated rule. The worst come first. Today is 1 March 2027, and "case 1" is the one in the ticket "Count what it costs to buy first": Bob sells for £300,000 and buys for £400,000, with £250,000 of his own, £100,000 owed, a £170,000 loan and a £20,000 cost.

1. **A misplaced comma changes an amount without a word.** In case 1, with no loan agreed, type Bob's money as "250,000,00". It's saved as £25,000,000, and he's planned to buy first with no loan. That figure shows nowhere outside his form. "250,000.00" is refused. Likewise a cost of "20,00" is £2,000. Should such commas be refused?
2. **The ranking ignores the cost.** Ann can only move on 9 March, and Cat on the 8th or 11th. Bob has £420,000, no offer expiry, and will also rent for 7 nights. He's planned to own both homes for 1 night at a cost of £20,000, though renting for 2 nights would work. Should a cost count as a loan does?
3. **Nothing says when money is what stops someone buying first.** In case 1, with Bob owing £140,000, there's no plan, he isn't named as short, and the cost isn't mentioned. It's worse once his purchase has completed. Correct his cost to £20,001, and the page says only that his own sale "had to complete first", and to correct that or unpin. The entries to check are his loan and cost.
4. **A buyer who can't pay still gets a plan.** In case 1, give Ann £200,000. She's named as short by £100,000, but Bob is still to borrow £170,000 against her purchase, and the page says "The plan works as it stands". And a blank for what's owed hides even a certain shortfall: with £0 of his own, Bob is at least £100,000 short, and nobody is named.
5. **Changing who's in the chain forgets a completed sale.** Ann's purchase from Bob completed on 26 February. Adding a household between them drops "Paid" without asking, and proposes that his home is sold again. Removing Ann, since she's done, drops Bob's limit of 7 nights' renting: if Cat's notice runs to 17 March, "Nobody spends a night between homes", though he rents for 19. The only warning there is that nobody buys from him. Both can be undone.
6. **A sale that completed this morning can't be confirmed until tomorrow.** Pin Bob's sale to today, and make Cat unavailable today. One concession asks to move his sale to tomorrow. There's no bank cut-off either, so today is proposed at any hour.
7. **A day that's marked unavailable for a one-off bank holiday,** as the footer advises, can be asked for: "Be free to move on Wed 10 Mar".
8. **A chain that exchanged over 26 weeks ago can't be planned,** as may happen with a new build. With exchange on 3 August 2026 and 26 weeks, the page says to look further ahead, which it can't, or to move the exchange date, which restarts everyone's notice.
9. **Chains can be hard to tell apart or get back.** A file opened twice gives two menu entries with the same name, and so would a colleague's newer copy. Deleting can't be undone, and goes ahead even if another tab changed that chain while the question was showing. If the saved text is damaged, every chain goes, and so does the warning at the next change. The text is kept, but the page has no way to reach it.

## 8 January 2027, at 5493405

**No bug found.** This second review looked where the one above didn't, on the built page in Chromium. It didn't check the planner against another again.

- **Out-of-date screens:** about 4,300 random clicks, drags, hovers and keys in two tabs, while switching, copying and deleting chains. Nothing raised an error, and at all 247 checks the page matched a freshly loaded one.
- **Tabs that fall behind:** one that was frozen, one reached by Back, one left open on each of two earlier versions, and one whose storage was full. None saved over another tab's work.
- **Storage and files:** 500 chains, blocked storage, a killed browser, chain names with slashes and other odd characters, and files in the old layout, with Windows line ends, or of 50 MB.
- **Dates:** a plan over Christmas and New Year, today's date in summer time and in other zones, and a half-typed form left open over midnight.
- **Input:** 17 odd ways to write a number, reordering by drag, quick taps on a phone's screen, and a double click or second Enter where another button takes the first one's place.
- **Paper:** A4 with long names and the loan column. The payments run a little past their border, and none of their text is lost.

### For the owner to decide

These are besides the nine above. Each was seen and could hurt a user, but breaks no stated rule. The worst come first, and today and "case 1" are as above.

1. **One click in the calendar forgets a completed sale.** Ann's purchase from Bob completed on 26 February, and he's renting. Click 2 March in that sale's row, which is just above his own days and has no ring. "Paid" goes without a question, and the page says "Everyone moves on Tuesday 2 March 2027", with Ann paying £300,000 again. Undo brings it back. Should a completed sale have to be unpinned first?
2. **Changing "When they can move" turns days away into free days.** Click 1 March to rule it out for Bob. Later, in his form, choose "Only on the days listed below" and enter 12 March. Everyone is planned to move on 1 March, the day that he's away. The form does list that day, but nothing says that its meaning has been reversed.
3. **A sale that can't pay off its mortgage isn't named.** Bob sells for £300,000 and owes £350,000. He has £450,000 without his sale, and buys for £400,000. He's planned to sell on 5 March and rent until the 12th, and isn't short. But the £50,000 is due on the 5th, and the page can't tell how much of his money is a new mortgage that only arrives on the 12th. Nor is Cat named, who is last in the chain and owes £450,000 on that £400,000 home. README.md says that her debt is ignored, but her form takes it without a word.
4. **A browser that crashes loses the latest changes, and nothing says so.** In case 1, choose "Pin all dates", and kill Chromium 3 or 15 seconds later. The pins are gone when it's opened again. They're kept after 70 seconds, or if it's closed normally. This is the browser's own delay in writing, which README.md doesn't mention.
5. **A blank figure silently rules out buying first.** In case 1, clear what Bob owes, with Ann's notice and Bob's offer refused. His loan and nights are still agreed, but the page says "There's nothing left to ask for", and suggests looking further ahead, removing a pin or asking again. It doesn't mention the one entry that would give a plan. This is like number 3 in the review above.
6. **A copied request gives away a client's borrowing.** It's meant for the other conveyancers, and in the ticket's case 2 it tells them "A loan of £169,999 is agreed at present" for Bob. The ticket asks for his cost to be there, but not for that.
