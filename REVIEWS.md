# Reviews

## 9 January 2027, at 462ff87

I read the rules, readers, store and most views, and drove the page from tests that I didn't commit. I tried odd files and codes, moves across splits, mergers, matches and closed months, Undo, reloads, two tabs, and a full or damaged store. Every sum that I saw added up, and no move changed a closed summary. In Chromium, a whole month with 4,999 holdings, trades and matches took 37 s, and filled the store, with a warning.

Below, the fund is in GBP, the year is 2026, and lists are at 31 October unless it says otherwise. Shares of A are £10 where no price is given.

### Bugs, worst first

**1. Holdings above a second row of headings are dropped without a word.** Load this as the manager's list, and the same with 600 A as the custodian's:

    As at 31/10/2026
    Code,Quantity,Price
    A,1000,10
    Code,Quantity,Price,Currency,Rate
    C,100,50,USD,0.8

- *Right:* 400 A are missing, or the file is refused. README.md says that a file is loaded whole or not at all, and a statement may well have a UK section and then an overseas one.
- *Seen:* only C is loaded, with no note in the preview. The summary says "The manager and the custodian agree about every holding."
- A file of trades does the same. With T1 under `Ref,Code,Quantity,Dealt,Settles`, and then T2 under headings that also have `Amount`, it offers "Add 1 trade" and doesn't mention T1.

**2. A price in dollars is read as pounds.** Under `Code,Quantity,Price`, the manager has `A,1000,$50.00` and the custodian `A,1000,£50.00`.

- *Right:* the manager's line is refused for want of a rate, as it is when a Currency column says USD.
- *Seen:* it's loaded as 50.00 GBP, worth £50,000.00, with no note, and the lists "agree about every holding". Against a custodian's 50 USD at 0.8, the trustees are told of a price difference of +£10,000.00 that isn't there.

**3. With no column of exchange rates, a foreign holding's gap gets the wrong cause, or is made up.** The headings are `Code,Quantity,Price,Currency,Value`.

- *Written down to nothing:* the manager has `A,1000,5,USD,4000` and the custodian `A,1000,0,USD,0`. That's a price effect of +£4,000.00, as neither list gives a rate. The page shows no price effect, and an exchange rate effect of +£4,000.00: "The manager converts USD at 0.8, and the custodian at 0."
- *A bond that's priced per 100:* the custodian has `UST,1000000,98.50,USD,788000`, and the manager the same figures with a rate of 0.8. The lists agree in every figure that both give. The preview of the custodian's has no note, and the summary reports a difference "worth £1,560,240.00 in all": −£780,120.00 of price, and +£780,120.00 because the custodian converts at 0.008.

**4. Two overdue trades in one holding are reported as missing shares.** The manager has 1,150 A and the custodian 1,000. T1 bought 100 and T2 bought 50, both dealt on 27 October and due on the 29th.

- *Right:* two overdue trades, which fit exactly. Telling those from missing holdings is what SPEC.md asks for, and one such trade is found.
- *Seen:* "The custodian holds 150 fewer than the manager reports", and neither trade is named.
- It also undoes a move. Record both as due on 3 November, accept them, and move T1 to 30 October: it's "Reopened", with its first date. Move T2 there too, and both trades, with their first dates, give way to 150 missing shares.
- It also stops a timing explanation from reopening. Add T3, for 30, and give the manager 1,180. Accept all three as due on 3 November, and close. At 30 November only T3 has arrived. T1 and T2 should be reopened, but 150 shares are called missing.

**5. The day that a statement was printed is taken for its date.** The custodian's file begins `Valuation as at 31st October 2026`, and then `Printed 05/11/2026`.

- *Right:* 31 October, or no date. README.md says that a statement that gives several has to be dated by hand.
- *Seen:* the date is filled in as 5 November, with no note. If that's left, the summary is at 5 November, and a purchase that's due on the 3rd is reported as overdue, though the list is from before then.

**6. A column of footnotes can divide every figure by 1,000.** Paste these rows, with tabs between the cells: `Code|Quantity|Value|Notes`, `A|1,000|10,000|1,2` and `B|2,500|50,000|`.

- *Right:* 1,000 and 2,500 shares, worth £60,000.00. The notes aren't a column that's used.
- *Seen:* 1 and 2.5 shares, worth £60.00, with no note or question. In a file with semicolons, a *name* of `1,5` does the same, though README.md says that a name settles nothing.

**7. A file of pairs loses its first pair if that has an Indonesian ISIN.** Load `ID1000129000,BD4T6W7` and then `B,C`, with no headings.

- *Right:* two matches. README.md says that the first row is headings only if it has a word such as code or ISIN.
- *Seen:* "Make 1 match". The first pair stays as two missing holdings.

**8. After a failed save, a second tab can stop the first from saving.** With two tabs open and the store full, accept a trade in the first. Make room, change the review date in the second, and then change it in the first.

- *Right:* README.md says that the work "is saved with the next change that there's room for". Failing that, the page should say that another tab has changed the fund.
- *Seen:* nothing of the first tab's is saved, and a reload loses the acceptance. It goes on saying that the browser has no room, and does offer a backup. Without the second tab's change, it's all saved.

### For the owner to decide

I saw each of these. Most follow from a rule or a gap in README.md, but could hurt.

1. **Should the downloaded summary have the warnings?** October has 100 A missing, and in November the manager drops them. The page says that the manager has 100 fewer than the trades account for. The CSV has only its row of headings.
2. **Should more be checked against last month?** If those 100 were shown as an overdue purchase, and the manager drops them with no sale, A is just "no longer open". A holding that both lists drop isn't mentioned at all.
3. **Should a move warn when a closed month contradicts it?** T1 settles on 29 October, and October closes with both lists at 1,100. The custodian has 1,000 on 25 November, so 100 are missing at the 30th. Move T1 to 3 November and they become an overdue trade. Move it to the 26th and the lists "agree", with nothing said of the move. The other way round, October closes with the custodian's list of the 29th carried through T1, due on the 30th. Move T1 to the 29th, and November's overdue trade becomes missing shares.
4. **Should an unbooked split be recognized more often?** Each of these shows hundreds of shares missing, and a large price difference the other way:
   - 1,001 shares split three for two, and the manager has 1,501, having dropped the half.
   - Neither list has booked a split of 31 October when that month closes, and only the manager has by November.
   - The custodian's list lacks a split, and is carried through a trade that was dealt before it.
5. **What are new shares worth if neither list prices them?** A list is carried through two purchases of 100, for £1,000 and £1,200. Each is shown at £1,000.00. If the first has no amount, both are £0.00, though the sheet says "valued at the trade's amount".
6. **Should a file be checked against its own total?** One with £10,000 of lines and a total of £99,000 loads, so a file that's cut short can too. A line for a £2,000,000 property fund with no code or quantity is left out as "a heading or a total".
7. **Should pasted rows be asked about their decimal mark?** A price of `3,125` in rows with tabs is read as £3,125, with no question.
8. **Should reopening a month bring back what closing forgot?** Load October's lists as at 31 December by mistake, close, and reopen. October's trades have gone.
9. **Should a saved fund that can't be read be kept?** The page says so and shows the example, and the first change to the example overwrites it.
10. **Should two mergers on one day be chained?** With B into C recorded before A into B, both are shown as missing.
