# Reviews

## 2027-01-08, at 302c3a4

I read the code and the claims, and tried about 100 pastes and runs of filings. On the page I tried
editing a saved filing, saving one twice, removing a company and undoing that, two tabs, storage that's
full or cut short, both exports, 300 random steps, and tables of 150 rows and of 520 columns. I looked
at it at 1280 and 390 pixels.

**I found no bug in the Total column or in the arithmetic.** I drew 2,000 companies whose periods cross
and disagree, in both alignments and with estimating on and off. The total beside each of about 9,000
full rows was exactly their sum, and every total had a source.

"→" stands for a tab. Each case starts from a cleared example and accepts what the page fills in.
**None gave a warning or stopped the save.** The misreadings do show on the confirming screen, to
someone who checks it.

### Bugs, worst first

1. **Spreadsheet headings that have a line break get another column's year, or lose their quarter.**
   This is how a spreadsheet copies two cells that each have "Q3" above the year:

       $m→"Q3
       2025"→"Q3
       2024"
       Revenue→500→400

   500 is for Jul–Sep 2025, and README.md says that "Q3 2025" is read from a spreadsheet's cells. The
   page exports **500 as reported for Jan–Dec 2024**, and has nothing for 2025. With "Six months ended"
   above "June 30, 2025" in one cell, and "Year ended" above "December 31, 2024" in the next, the half
   year is filled in as Jul–Dec 2024 and the year end as June.

2. **The "may" of "totals may not add" is read as the month of May.**

       →Year ended December 31,
       (in millions; totals may not add due to rounding)→2025→2024
       Revenue→500→400

   These are Jan–Dec 2025 and 2024, which the page gives if the word is "might". It sets the year end
   to May, and exports **500 as reported for Jun 2024–May 2025**. Beside that note, "H1 2025" becomes Dec
   2024–May 2025. In plain text, such a note under "Nine months ended September 30," and its years
   moves both columns to May.

3. **A fourth quarter that takes a whole restatement can lose its caution.** README.md promises one for
   a restated year less an older nine months. Nothing on the confirming screen would show this. Save
   these as three filings of one company:

       $m→9M 2024
       Revenue→300

       $m→Q3 2025→9M 2025→9M 2024
       Revenue→100→300→280

       $m→FY2025→Q3 2025
       Revenue→320→80

   The third restates the second's Q3, so Q4 2025, at 320 − 300 = 20, mixes two bases. It's exported
   **with no caution and no note**. Without the first filing, which isn't in that sum, it has the caution.

   Printing a restated figure again also takes it away. Save Q1 2024 = 100 and Q2 2024 = 100; then 9M
   2024 = 300; then FY2024 = 320 and H1 2024 = 160. Q4 2024 is 20, with a caution. Add H1 2025 = 170 and
   H1 2024 = 160, and Q4 2024 is the same 20 with none.

4. **A row is mapped as if its words in brackets weren't there, even over the right row.**

       $m→FY2025→FY2024
       Cash and cash equivalents (beginning of year)→50→40
       Cash and cash equivalents (end of year)→70→50

   Cash at the end of 2025 is 70. The page exports **50, reported**. Likewise "Gross profit (%)→30.0" is
   exported as 30 million, and "EBIT (adjusted)→90" is taken for Operating income over "EBIT→50" below it.

5. **In plain text, a row with a blank change has its figures put in the wrong columns** if one has a
   space in it, or the name has a footnote.

       MSEK Q3 2025 Q3 2024 Change
       Net sales 500 400 25%
       Gross profit 200 100 100%
       Total assets 1 050 980

   Total assets are 1,050 and 980, or else the row should be left out with the usual warning. The page
   exports **1 and 50, reported**. In such a table, "Net income (1) 12 15" gives −1 and 12.

6. **A count of weeks is forced to whole quarters.**

       £m→48 weeks ended 27 December 2025→17 weeks ended 27 December 2025
       Revenue→1100→400

   README.md says that such a heading covers "that length", so these are 11 and 4 months, which the
   page offers. It exports **1,100 as reported for Jan–Dec 2025, and 400 for Oct–Dec**. The working says
   "The company printed this figure for just these months."

7. **A currency code in any row overrules the heading's sign.**

       €m→Q3 2025
       Revenue→500
       Average USD rate→1.10

   That's 500 million euros. It's exported as **500 USD millions**.

8. **Saving in one tab takes back what another has saved.** Open a saved filing for editing in tab A. In
   tab B, add a row of Net income to it, set the currency to CAD and save. In A, change only the title
   and save. B's work should stay, or A should be told. **The row is gone and the currency is USD again**,
   and B's Undo is disabled. The currency also goes back if A was only adding another filing.

9. **"2011/12" is read as December 2011.** Under "$m→Q1 2011/12→Q1 2012/13", the columns are a year apart,
   and README.md lists this form. They're exported as **Oct–Dec 2011** and Jan–Mar 2013. "Q1 2010/11" is
   filled in as Sep–Nov 2010, though that one does bring a warning about the year end.

### For the owner to decide

README.md names or allows each of these. I tried them, and each could hurt without a warning.

- **A scale that the page doesn't know takes the one above it.** A "TSEK" table below an "MSEK" one is
  exported 1,000 times too large. "$k" below "$m" is filled in as millions too.
- **A length that it doesn't know becomes a year.** That happens to "10M 2025" and "Ten months 2025", and
  to the seven months of a plain "Year Ended Seven Months Ended" over two dates.
- **Adding a line above a saved table drops its corrections.** Correct "$m" to thousands, untick a column
  and save. Then add "Income statement" above it, "Continuing operations" above its first row, or another
  table with the same headings above it. It's back in millions with the column ticked, and the added
  table takes the corrections.
- **A column that says "restated" brings no caution by itself.** After 9M 2025 = 300, a filing with FY2025 =
  320 and "FY2024 (restated)" gives a Q4 of 20, with no note.
- **A total or a trailing year can add quarters on two bases.** With 100 for each quarter of 2024, and then
  Q1 2025 = 60 beside Q1 2024 = 50, the year to March 2025 is 360, with no caution or note.
- **A reprint with fewer digits wins.** 9M 2025 = 905 and FY2025 = 1,249 leave 344 for Q4. A later "$bn"
  table that has FY2025 = 1.2 makes it 295, with a note but no caution.
- **Titles mark nothing.** Figures under "Pro forma results" or "Analyst consensus" are exported as reported.
- **A wrong year end can get through.** Under "Results for the year ended 30 June 2025", beside "1H25",
  "FY24" is exported for Jan–Dec 2024.
- **"June 28", typed as a column's end, is June 2028.**

On a phone, scrolled digits still show in a strip to the left of the pinned company names.
