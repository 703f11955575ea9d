# Reviews

## 2027-01-08, at 302c3a4

I read the code and the claims, and tried about 100 pastes and runs of filings. On the page I tried
editing a saved filing, saving one twice, removing a company and undoing that, two tabs, storage that's
full or cut short, both exports, 300 random steps, and tables of 150 rows and of 520 columns. I looked
at it at 1280 and 390 pixels.

**I found no bug in the Total column or in the arithmetic.** I drew 2,000 companies whose periods cross
and disagree, in both alignments and with estimating on and off. The total beside each of about 9,000
full rows was exactly their sum, and every total had a source.

"→" stands for a tab. Each case starts from a cleared example and accepts what the page fills in.
**None gave a warning or stopped the save.** The misreadings do show on the confirming screen, to
someone who checks it.

### Bugs, worst first

1. *Mended on 2027-01-09.*
   **Spreadsheet headings that have a line break get another column's year, or lose their quarter.**
   This is how a spreadsheet copies two cells that each have "Q3" above the year:

       $m→"Q3
       2025"→"Q3
       2024"
       Revenue→500→400

   500 is for Jul–Sep 2025, and README.md says that "Q3 2025" is read from a spreadsheet's cells. The
   page exports **500 as reported for Jan–Dec 2024**, and has nothing for 2025. With "Six months ended"
   above "June 30, 2025" in one cell, and "Year ended" above "December 31, 2024" in the next, the half
   year is filled in as Jul–Dec 2024 and the year end as June.

2. **The "may" of "totals may not add" is read as the month of May.**

       →Year ended December 31,
       (in millions; totals may not add due to rounding)→2025→2024
       Revenue→500→400

   These are Jan–Dec 2025 and 2024, which the page gives if the word is "might". It sets the year end
   to May, and exports **500 as reported for Jun 2024–May 2025**. Beside that note, "H1 2025" becomes Dec
   2024–May 2025. In plain text, such a note under "Nine months ended September 30," and its years
   moves both columns to May.

3. *Mended on 2027-01-09.*
   **A fourth quarter that takes a whole restatement can lose its caution.** README.md promises one for
   a restated year less an older nine months. Nothing on the confirming screen would show this. Save
   these as three filings of one company:

       $m→9M 2024
       Revenue→300

       $m→Q3 2025→9M 2025→9M 2024
       Revenue→100→300→280

       $m→FY2025→Q3 2025
       Revenue→320→80

   The third restates the second's Q3, so Q4 2025, at 320 − 300 = 20, mixes two bases. It's exported
   **with no caution and no note**. Without the first filing, which isn't in that sum, it has the caution.

   Printing a restated figure again also takes it away. Save Q1 2024 = 100 and Q2 2024 = 100; then 9M
   2024 = 300; then FY2024 = 320 and H1 2024 = 160. Q4 2024 is 20, with a caution. Add H1 2025 = 170 and
   H1 2024 = 160, and Q4 2024 is the same 20 with none.

4. *Mended on 2027-01-09.*
   **A row is mapped as if its words in brackets weren't there, even over the right row.**

       $m→FY2025→FY2024
       Cash and cash equivalents (beginning of year)→50→40
       Cash and cash equivalents (end of year)→70→50

   Cash at the end of 2025 is 70. The page exports **50, reported**. Likewise "Gross profit (%)→30.0" is
   exported as 30 million, and "EBIT (adjusted)→90" is taken for Operating income over "EBIT→50" below it.

5. **In plain text, a row with a blank change has its figures put in the wrong columns** if one has a
   space in it, or the name has a footnote.

       MSEK Q3 2025 Q3 2024 Change
       Net sales 500 400 25%
       Gross profit 200 100 100%
       Total assets 1 050 980

   Total assets are 1,050 and 980, or else the row should be left out with the usual warning. The page
   exports **1 and 50, reported**. In such a table, "Net income (1) 12 15" gives −1 and 12.

6. **A count of weeks is forced to whole quarters.**

       £m→48 weeks ended 27 December 2025→17 weeks ended 27 December 2025
       Revenue→1100→400

   README.md says that such a heading covers "that length", so these are 11 and 4 months, which the
   page offers. It exports **1,100 as reported for Jan–Dec 2025, and 400 for Oct–Dec**. The working says
   "The company printed this figure for just these months."

7. **A currency code in any row overrules the heading's sign.**

       €m→Q3 2025
       Revenue→500
       Average USD rate→1.10

   That's 500 million euros. It's exported as **500 USD millions**.

8. **Saving in one tab takes back what another has saved.** Open a saved filing for editing in tab A. In
   tab B, add a row of Net income to it, set the currency to CAD and save. In A, change only the title
   and save. B's work should stay, or A should be told. **The row is gone and the currency is USD again**,
   and B's Undo is disabled. The currency also goes back if A was only adding another filing.

9. **"2011/12" is read as December 2011.** Under "$m→Q1 2011/12→Q1 2012/13", the columns are a year apart,
   and README.md lists this form. They're exported as **Oct–Dec 2011** and Jan–Mar 2013. "Q1 2010/11" is
   filled in as Sep–Nov 2010, though that one does bring a warning about the year end.

### For the owner to decide

README.md names or allows each of these. I tried them, and each could hurt without a warning.

- **A scale that the page doesn't know takes the one above it.** A "TSEK" table below an "MSEK" one is
  exported 1,000 times too large. "$k" below "$m" is filled in as millions too.
- **A length that it doesn't know becomes a year.** That happens to "10M 2025" and "Ten months 2025", and
  to the seven months of a plain "Year Ended Seven Months Ended" over two dates.
- **Adding a line above a saved table drops its corrections.** Correct "$m" to thousands, untick a column
  and save. Then add "Income statement" above it, "Continuing operations" above its first row, or another
  table with the same headings above it. It's back in millions with the column ticked, and the added
  table takes the corrections.
- **A column that says "restated" brings no caution by itself.** After 9M 2025 = 300, a filing with FY2025 =
  320 and "FY2024 (restated)" gives a Q4 of 20, with no note.
- **A total or a trailing year can add quarters on two bases.** With 100 for each quarter of 2024, and then
  Q1 2025 = 60 beside Q1 2024 = 50, the year to March 2025 is 360, with no caution or note.
- **A reprint with fewer digits wins.** 9M 2025 = 905 and FY2025 = 1,249 leave 344 for Q4. A later "$bn"
  table that has FY2025 = 1.2 makes it 295, with a note but no caution.
- **Titles mark nothing.** Figures under "Pro forma results" or "Analyst consensus" are exported as reported.
- **A wrong year end can get through.** Under "Results for the year ended 30 June 2025", beside "1H25",
  "FY24" is exported for Jan–Dec 2024.
- **"June 28", typed as a column's end, is June 2028.**

On a phone, scrolled digits still show in a strip to the left of the pinned company names.

## 2027-01-08, second review, at 8a0e6ad

I looked where the first review didn't: what one filing leaves for the next (row names, order and
currency), what a PDF does to rows, estimates from few digits, and files. I tried about 70 pastes and
runs of filings. I also ran 20,000 pastes, spliced from the tests' and mostly damaged at random, through
the editor's code. None panicked, and each of the 14,000 that could be saved kept its corrections when it
was reopened, and its text was cleared and put back. On the page, figures of 18 digits stayed exact after
a reload, a company called "=1+1" was escaped in both exports, and 120 filings were saved and exported in
11 seconds. **I found no wrong sum or difference of confirmed figures.**

"→" stands for a tab. Each case starts from a cleared example and accepts what the page fills in, unless
it says otherwise. I saw each on the page or in its CSV. **None gave a warning or a caution, or stopped
the save.** Bugs 3 and 10 can't be seen on the confirming screen.

### Bugs, worst first

1. *Mended on 2027-01-09.*
   **A row that the analyst chose loses to one that the page guesses, so a quarter mixes two rows.** Save
   the first of these with "Attributable to owners" as Net income, and then add the second:

       £m→9M 2025
       Profit for the period→150
       Attributable to owners→120

       £m→FY2025
       Profit for the year→200
       Attributable to owners→160

   README.md says that a company's row names are remembered, so Q4 is 160 − 120 = 40. The page gives that
   if both say "period". It maps "Profit for the year" instead, and exports **200 − 120 = 80, derived**.

2. *Mended on 2027-01-09.*
   **The end of a row's name that wraps in a PDF is taken for the whole name.**

       $m 9M 2025 9M 2024
       Effect of exchange rate changes on
       cash and cash equivalents (3) 2
       Cash and cash equivalents at end of period 470 390

   Cash is 470 and 390. The page exports **−3 and 2, reported**, and leaves the last row unmapped.

3. **After a drag, an old filing can overrule a later one's restatement.** Save the first two of these,
   and drag the second to the top, as README.md suggests for a late amendment. Then add the third.

       $m→Q3 2025→Q3 2024 (restated)
       Revenue→120→80

       $m→FY2023
       Revenue→350

       $m→Q3 2024
       Revenue→100

   Q3 2024 is 80, as it is without the drag. SPEC.md prefers restated figures, and README.md says that a
   filing that reaches a later date counts as newer. The third goes above both, and the page exports
   **100, with a note that 80 "is restated to 100"**. The proved rule "Filings are in order" allows this.

4. **A cash flow's change is remembered as a balance, if the balance sheet had only years.** Save the
   first with Inventories as a new balance, and then add the second:

       Balance sheet
       £m→2024→2023
       Inventories→300→280

       Cash flow statement
       £m→H1 2025→H1 2024
       Inventories→(20)→(15)
       Operating cash flow→70→60

   README.md says that a balance sheet's names are remembered apart, and they are under "31 Dec 2024".
   Here the page exports **Inventories of −20 at the end of June 2025, and −15 a year before, reported**.

5. **Two currencies can be subtracted or compared with no warning.** Save "CAD millions→9M 2025" over
   "Revenue→900", and add "USD millions→FY2025" over "Revenue→950". With GBP in place of CAD, the page
   warns. Here it exports **Q4 as 50 CAD millions, derived**. AUD does the same.

   "(in millions of euros)", which README.md lists as a scale, gives no currency. Such a company sits
   beside one in "$m" without the warning about currencies. Added to the "$m" company, its 700 million
   euros are exported as **700 USD millions**.

6. **A loss that's marked with "△" and a space becomes a profit.** Japanese reports use that for a minus.

       ¥m Q1 2025 Q1 2024
       Net sales 5,000 4,000
       Operating profit △ 500 300

   That's −500, or else the row should be left out with the usual warning. It's exported as **500, reported**.

7. **Every figure moves a column along if the copy has no corner and its last column is still blank.**

       $m
       Q1 2025→Q2 2025→Q3 2025→Q4 2025
       Revenue→100→110→120→

   These are Q1 to Q3. The page exports **100, 110 and 120 as reported for Q2 to Q4**. With "$m" in the
   corner, it asks for the periods.

8. **One plain row with a comma in its name is split as if it were CSV.**

       $m Q3 2025 Q3 2024
       Revenue, net 1,234 987

   That's 1,234 and 987. The page exports **234,987 as reported for Q3 2024**, and nothing for 2025, whose
   cell it shows as "net 1 (no figure)".

9. **A column that says "not restated" is taken for the restated one.** Under "$m→Q3 2024 (not
   restated)→Q3 2024", "Revenue→450→400" should give 400, or the page should ask. It exports **450, with a
   note that 400 "is restated to 450"**.

10. **An estimate from a figure with few digits isn't spread evenly.** Save "$bn→FY2025" over "Revenue→3",
    and switch estimating on. README.md says that it's spread evenly, which is 750 million a quarter. The
    page gives **0, 1,000, 1,000 and 1,000**, and its arithmetic reads "3/12 × [3,000 (FY25)] ≈ 0". Cash
    that goes from 2 to 3 stays at 2,000 for three quarters, where README.md promises a straight line.

11. **Some rows vanish without being named among those left out.** "Net income→.5→.4" under a row of
    Revenue isn't in the table at all. Nor is the plain "Net income $ ( 50 ) $ ( 30 )". They're 0.5 and
    0.4, and −50 and −30, or else the usual warning is due.

12. **Not every row can become a line item of its own,** as README.md says it can. Once one company has
    "Inventories" as a flow, another's balance sheet row of that name isn't offered as a new balance. Nor
    is "Net sales" offered as a new flow, to compare it beside "Total revenues".

Two more are like the first review's bugs 2 and 4, so try them when those are mended:

- Under "$m Three months ended June 30,", the plain "2025 2024 Inc/(Dec) %" exports 2024's figure for
  **Oct–Dec 2024**.
- In a "$m" table, "Revenue ($bn)→1.2" is exported as **1.2 million**. *Mended on 2027-01-09.*

The first review's bug 1 also happens through "Open a CSV file", where the save was enabled.
*Mended on 2027-01-09.*

### For the owner to decide

README.md allows each of these, or says nothing of it. I tried them, and each could hurt.

- **A rolling year can set the year end.** Under "Jan–Mar→Jan–Mar→Apr–Mar→Jan–Dec" over
  "2025→2024→2024/25→2024", a new company's year ends in March. The next filing's "Q2 2025" is then
  exported for Jul–Sep 2024.
- **An empty cell puts a full year under the heading to its left.** With "Jan–Sep" and then empty cells over
  "2025→2024→Full year 2024", the last column is Oct 2023–Sep 2024, and a Q4 2023 is derived from it.
- **A wrapped row's dates start a new table.** In a balance sheet headed "September 30, 2025 December 31,
  2024", the line "December 31, 2024 and September 30, 2025," in the name of the common stock's row swaps
  the dates of the equity below it.
- **The original wins if it's pasted second,** even over a column that says "Q4 2024 (restated)". The note
  then calls the original the restatement.
- **Within one filing, a rounded highlight beats the statement below it.** With FY2025 = 1.2 in "$bn" above
  FY2025 = 1,249 and 9M = 905 in "$m", Q4 is 295 and not 344, with a note but no caution.
- **A row's sign can't be turned round.** "Net loss→30", mapped to Net income, is a profit of 30.
- **Typing can take back "Decimal comma".** Tick it for "Revenue→1.234", and type "30,5" and then "%" in a
  new row. It's unticked again, though the warning about decimals does come back.
- **"Open a CSV file" replaces what's in the box without asking,** and refuses a Windows-1252 file with
  "£" in it, saying "That isn't a text or CSV file".
- **Long prose above a table is slow.** In the simulated browser, 1,000 lines took about 6 seconds, and
  3,000 took 48. Fifty tables with 40 lines between them took about 7.
