# Reviews

## 9 January 2027, at 462ff87

I read the rules, readers, store and most views, and drove the page from tests that I didn't commit. I tried odd files and codes, moves across splits, mergers, matches and closed months, Undo, reloads, two tabs, and a full or damaged store. Every sum that I saw added up, and no move changed a closed summary. In Chromium, a whole month with 4,999 holdings, trades and matches took 37 s, and filled the store, with a warning.

Below, the fund is in GBP, the year is 2026, and lists are at 31 October unless it says otherwise. Shares of A are £10 where no price is given.

### Bugs, worst first

**1. Holdings above a second row of headings are dropped without a word.** Load this as the manager's list, and the same with 600 A as the custodian's:

    As at 31/10/2026
    Code,Quantity,Price
    A,1000,10
    Code,Quantity,Price,Currency,Rate
    C,100,50,USD,0.8

- *Right:* 400 A are missing, or the file is refused. README.md says that a file is loaded whole or not at all, and a statement may well have a UK section and then an overseas one.
- *Seen:* only C is loaded, with no note in the preview. The summary says "The manager and the custodian agree about every holding."
- A file of trades does the same. With T1 under `Ref,Code,Quantity,Dealt,Settles`, and then T2 under headings that also have `Amount`, it offers "Add 1 trade" and doesn't mention T1.

**2. A price in dollars is read as pounds.** Under `Code,Quantity,Price`, the manager has `A,1000,$50.00` and the custodian `A,1000,£50.00`.

- *Right:* the manager's line is refused for want of a rate, as it is when a Currency column says USD.
- *Seen:* it's loaded as 50.00 GBP, worth £50,000.00, with no note, and the lists "agree about every holding". Against a custodian's 50 USD at 0.8, the trustees are told of a price difference of +£10,000.00 that isn't there.

**3. With no column of exchange rates, a foreign holding's gap gets the wrong cause, or is made up.** The headings are `Code,Quantity,Price,Currency,Value`.

- *Written down to nothing:* the manager has `A,1000,5,USD,4000` and the custodian `A,1000,0,USD,0`. That's a price effect of +£4,000.00, as neither list gives a rate. The page shows no price effect, and an exchange rate effect of +£4,000.00: "The manager converts USD at 0.8, and the custodian at 0."
- *A bond that's priced per 100:* the custodian has `UST,1000000,98.50,USD,788000`, and the manager the same figures with a rate of 0.8. The lists agree in every figure that both give. The preview of the custodian's has no note, and the summary reports a difference "worth £1,560,240.00 in all": −£780,120.00 of price, and +£780,120.00 because the custodian converts at 0.008.

**4. Two overdue trades in one holding are reported as missing shares.** The manager has 1,150 A and the custodian 1,000. T1 bought 100 and T2 bought 50, both dealt on 27 October and due on the 29th.

- *Right:* two overdue trades, which fit exactly. Telling those from missing holdings is what SPEC.md asks for, and one such trade is found.
- *Seen:* "The custodian holds 150 fewer than the manager reports", and neither trade is named.
- It also undoes a move. Record both as due on 3 November, accept them, and move T1 to 30 October: it's "Reopened", with its first date. Move T2 there too, and both trades, with their first dates, give way to 150 missing shares.
- It also stops a timing explanation from reopening. Add T3, for 30, and give the manager 1,180. Accept all three as due on 3 November, and close. At 30 November only T3 has arrived. T1 and T2 should be reopened, but 150 shares are called missing.

**5. The day that a statement was printed is taken for its date.** The custodian's file begins `Valuation as at 31st October 2026`, and then `Printed 05/11/2026`.

- *Right:* 31 October, or no date. README.md says that a statement that gives several has to be dated by hand.
- *Seen:* the date is filled in as 5 November, with no note. If that's left, the summary is at 5 November, and a purchase that's due on the 3rd is reported as overdue, though the list is from before then.

**6. A column of footnotes can divide every figure by 1,000.** Paste these rows, with tabs between the cells: `Code|Quantity|Value|Notes`, `A|1,000|10,000|1,2` and `B|2,500|50,000|`.

- *Right:* 1,000 and 2,500 shares, worth £60,000.00. The notes aren't a column that's used.
- *Seen:* 1 and 2.5 shares, worth £60.00, with no note or question. In a file with semicolons, a *name* of `1,5` does the same, though README.md says that a name settles nothing.

**7. A file of pairs loses its first pair if that has an Indonesian ISIN.** Load `ID1000129000,BD4T6W7` and then `B,C`, with no headings.

- *Right:* two matches. README.md says that the first row is headings only if it has a word such as code or ISIN.
- *Seen:* "Make 1 match". The first pair stays as two missing holdings.

**8. After a failed save, a second tab can stop the first from saving.** With two tabs open and the store full, accept a trade in the first. Make room, change the review date in the second, and then change it in the first.

- *Right:* README.md says that the work "is saved with the next change that there's room for". Failing that, the page should say that another tab has changed the fund.
- *Seen:* nothing of the first tab's is saved, and a reload loses the acceptance. It goes on saying that the browser has no room, and does offer a backup. Without the second tab's change, it's all saved.

### For the owner to decide

I saw each of these. Most follow from a rule or a gap in README.md, but could hurt.

1. **Should the downloaded summary have the warnings?** October has 100 A missing, and in November the manager drops them. The page says that the manager has 100 fewer than the trades account for. The CSV has only its row of headings.
2. **Should more be checked against last month?** If those 100 were shown as an overdue purchase, and the manager drops them with no sale, A is just "no longer open". A holding that both lists drop isn't mentioned at all.
3. **Should a move warn when a closed month contradicts it?** T1 settles on 29 October, and October closes with both lists at 1,100. The custodian has 1,000 on 25 November, so 100 are missing at the 30th. Move T1 to 3 November and they become an overdue trade. Move it to the 26th and the lists "agree", with nothing said of the move. The other way round, October closes with the custodian's list of the 29th carried through T1, due on the 30th. Move T1 to the 29th, and November's overdue trade becomes missing shares.
4. **Should an unbooked split be recognized more often?** Each of these shows hundreds of shares missing, and a large price difference the other way:
   - 1,001 shares split three for two, and the manager has 1,501, having dropped the half.
   - Neither list has booked a split of 31 October when that month closes, and only the manager has by November.
   - The custodian's list lacks a split, and is carried through a trade that was dealt before it.
5. **What are new shares worth if neither list prices them?** A list is carried through two purchases of 100, for £1,000 and £1,200. Each is shown at £1,000.00. If the first has no amount, both are £0.00, though the sheet says "valued at the trade's amount".
6. **Should a file be checked against its own total?** One with £10,000 of lines and a total of £99,000 loads, so a file that's cut short can too. A line for a £2,000,000 property fund with no code or quantity is left out as "a heading or a total".
7. **Should pasted rows be asked about their decimal mark?** A price of `3,125` in rows with tabs is read as £3,125, with no question.
8. **Should reopening a month bring back what closing forgot?** Load October's lists as at 31 December by mistake, close, and reopen. October's trades have gone.
9. **Should a saved fund that can't be read be kept?** The page says so and shows the example, and the first change to the example overwrites it.
10. **Should two mergers on one day be chained?** With B into C recorded before A into B, both are shown as missing.

## 9 January 2027, a second review, at 2f53624

I looked where the review above didn't: what one month's findings become in the next, holdings that aren't plain shares, stand-ins for codes, quotation marks, notes and the downloaded CSV. I drove the page from tests that I didn't commit, and its release build in Chromium. The code hasn't changed, so the bugs above still stand, and the examples here have the same defaults.

Every sum that I saw added up, and I found no proved claim false. Nothing went wrong with codes such as `M&G` or `RR/`, a formula in a name, a byte order mark, dates typed by hand, notes typed in two tabs, or printing in dark mode. With 1,000 holdings, 14,997 trades and 200 splits, no step took more than about 5 s. Opening one holding with 4,999 unsettled trades took 24 s.

### Bugs, worst first

**1. Shares that were missing last month are blamed on a new trade that did settle.** The manager has 1,100 A and the custodian 1,000, with no trades. Close October with the 100 missing. T2 buys 100 on 10 November and settles on the 12th, and at 30 November the lists have 1,200 and 1,100.

- *Right:* 100 are still missing. They were missing before T2 was dealt, and the custodian's list has risen by just T2's shares. Telling these apart is what SPEC.md asks for, and trades in round lots make it likely.
- *Seen:* nothing is missing, and the trustees are told that T2 "isn't on the custodian's list. Open since 31 October". Confirm that T2 settled, which is true, and "Every difference has been explained". Close November, and let the manager drop the 100 in December: the lists agree, with no warning of the write-off. If T2 is for 101, the shares stay missing and the warning is given.
- A split does the same. October closes with 2,000 and 1,000. Both lists book a two-for-one split of 10 November, and have 4,000 and 2,000 at £5. The missing £10,000.00 becomes a split that "isn't on the custodian's list".

**2. Different investments with `N/A` or `-` for a code become one holding, and missing units are called rounding.** Unlisted funds and cash often have no ISIN. Under `ISIN,Name,Quantity,Price`, the manager has these, and the custodian the same with 990 of the property fund:

    -,Cash,2000000,1
    -,Property fund,1000,500

- *Right:* 10 units are missing, worth £5,000.00. Failing that, the lines should be refused, as they are if the code is empty.
- *Seen:* both load with no note. The 10 units are valued at £12.47, and the other £4,987.53 is a routine accrual. After "Accept 1 routine explanation", the trustees are told that £12.47 is unexplained.
- The manager has `N/A,Property fund,1000,500` and `N/A,Cash,20000,1`, and the custodian only the cash. The summary never names the property fund. It has £1,000.00 of "Cash" missing, and £499,000.00 of "Accruals and rounding".
- In a file of pairs, `A,N/A` and `B,N/A` match A with B. With 100 too few of one and 100 too many of the other, the lists then agree. The summary does list that match.

**3. Ditto marks swallow holdings without a word.** Paste these rows, with tabs between the cells, and the same with 300 C for the custodian: `Code|Quantity|Price|Sector`, `A|1000|10|Banks`, `B|500|10|"` and `C|700|10|"`.

- *Right:* 400 C are missing. The marks could also be the two ends of one quoted cell, but one that holds a whole row calls for a refusal or a note. README.md says that a file is loaded whole or not at all.
- *Seen:* "Load 2 lines", with no note, and the lists "agree about every holding".
- Names can do it too. Under `Code|Name|Quantity|Price`, the rows `A|"B shares|1000|10` and `B|Pipes 12"|500|10` load as one line, of 500 A.

**4. An accepted trade doesn't reopen if a split would fit too.** The manager has 2,000 A and the custodian 1,000. T1 bought 1,000 on 29 October, and is due on 3 November. Accept it, and close. T1 never arrives. Both lists book a two-for-one split of 10 November, and have 4,000 and 2,000 at £5 on the 30th.

- *Right:* T1 is reopened, as SPEC.md requires. It fits exactly, and the custodian's quantity has doubled and its price halved, so it has booked the split.
- *Seen:* the summary says that the split "isn't on the custodian's list", and doesn't mention T1. Trades and events says that T1 is "Already on it".

**5. Rows of two dates are added together, and dated unasked.** Under the title `As at 31/10/2026` and the headings `Date,Code,Quantity,Price`, the manager has `30/09/2026,A,1000,10` and `31/10/2026,A,1000,10`. The custodian has 1,000 A.

- *Right:* the lists agree, or she's told of the two dates. README.md says that a statement that gives several has to be dated by hand.
- *Seen:* it's dated 31 October with no note, and 1,000 shares are called missing. With that title and a single row of 30 October, it's dated the 30th, also unasked.

**6. An index-linked gilt's price difference is about 67 times too large.** Its price is per 100, and its value includes the index ratio, here 1.5. Under `Code,Quantity,Price,Value`, the manager has `IL,1000000,98.50,1477500` and the custodian `IL,1000000,98.40,1476000`.

- *Right:* a price difference of +£1,500.00, or £1,000.00 with £500.00 of other. Pension funds commonly hold these.
- *Seen:* +£100,000.00 of price and −£98,500.00 of accrual, "worth £198,500.00 in all". The preview does say that the value is far from quantity × price × rate, but the summary doesn't.

**7. With no column of prices, a gap gets the wrong cause or the wrong sign.**

- *Only the rates differ.* Under `Code,Quantity,Currency,Rate,Value`, the manager has `A,1000,USD,0.8,40000` and the custodian `A,1000,USD,0.78,39000`. Both come to $50 a share, so that's a currency effect of +£1,000.00. The page gives no note, and shows a price difference: "The manager's price is 40.00 GBP, and the custodian's is 39.00 GBP."
- *A swap is worth less than nothing.* Under `Code,Quantity,Value`, they have `SWAP,1,-50000` and `SWAP,1,-40000`. That's one difference, of −£10,000.00. The page shows +£10,000.00 of price and −£20,000.00 of accrual, "worth £30,000.00 in all". The preview has the same note as in bug 6.

**8. Undo wipes a note, and doesn't bring back what it said.** Write "Wrote to the bank" in A's "What's being done", close the sheet, and read it in the summary. Half an hour later, open A again, type over the note by mistake, and press Undo.

- *Right:* the note says "Wrote to the bank" again.
- *Seen:* it's empty, and there's no Redo.

**9. Some headings and totals stop a file from loading.** README.md says that they're left out.

- A statement that repeats `Code,Quantity,Price` for its second page is refused: "“Quantity” is Quantity, which isn't a number."
- A file of trades that ends with `Total,,100,,` is refused: "“Code” is empty."

### For the owner to decide

I saw each of these. Most follow from a rule or a gap in README.md, but could hurt.

1. **Should a doubtful guess at the columns be pointed out?** The preview shows each of these figures, but with no note:
   - With `Market Value` in dollars, `Base Market Value` in pounds and no rate, the dollars are used, at a rate of 1. Lists of £40,000 and £39,000 both come to £50,000.00, and agree.
   - A column headed `B/S` isn't found, so a row that says Sell is a purchase.
   - Under `Price (p)`, with no value, 250 is £250.
2. **Should a trade that a list lacks be taken to settle on time?** Accept T1, due on 3 November, and close October. The manager's next list is at 30 November, and the custodian's, at the 2nd, still lacks T1. The lists "agree about every holding", and T1 neither reopens nor is mentioned.
3. **Should what was found last month be remembered?** A split of 10 October is shown as unbooked, and October is closed. At 30 November nothing has changed, but it's over 45 days old, so it becomes 1,000 missing shares and a price difference, "worth £20,000.00 in all". Likewise an overdue purchase of 100 becomes 105 missing shares once another 5 go.
4. **Should the same trade under two references be queried?** A spreadsheet can turn `000123` into `123`. Both are then recorded and counted, though every other detail is the same.
5. **Should codes be suggested if both lists have both?** `0001`, CK Hutchison, and `000001`, Ping An Bank, "fit by code". One press merges them, so that 100 too few of one cancel 100 too many of the other. The trustees are only told that one match fits "as a SEDOL fits its ISIN".
6. **Should a total be known by more than its code?** Under `Code,Account,Quantity,Price`, `A,Total,1000,10` is added to A's two accounts above it, with no note, so 1,000 are missing. With no prices, `TOTALENERGIES,1000,50000` is left out as a total if the line above also has 1,000 shares. The preview gives its line number.
7. **Should she be asked about a rate near 1 that may be upside down?** The manager has a bond of CHF 1,000,000 at a rate of 1.04, and the custodian at 0.9615384615. Both say £975,962, with interest. The summary has differences "worth £156,923.08 in all".
8. **Should "Accept routine explanations" keep a note that she has typed?** It accepts the trade without it, so the trustees don't see it. The note comes back only if she withdraws the acceptance.
9. **Should a printed draft say that it's a draft?** It has the same text as the filed summary, with the lines for signatures. And renaming the fund changes the name on summaries that are already filed.
