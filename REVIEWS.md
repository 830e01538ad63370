# Reviews

## 2027-01-08, of ead933c

One bug, which needs a Turkish or Azerbaijani name. All of this was seen in the built page, in
Chromium. Unless it says otherwise, each file closes in Dec 2026 and has the heading
`Customer,Size,Plan,Billing,Price,First,Last`.

### What was tried

- **The proved rules.** 300 random views of 30 random files, with dates, overlaps, trials, discounts,
  pauses, fees and awkward names, were compared with a separate model. The bridge, revenue kept, the
  ledger, the causes' total, the fees and the movements file all agreed. Half the files were
  downloaded and loaded again first.
- **Edges:** month ends, leap days, closing in Jan 2000 and Dec 2099, and only trials.
- **Odd files:** other encodings and separators, stray quotes, the same rows twice, and one cut short.
- **The largest files:** 10,000 customers at $10,000,000, and one customer with 10,000 contracts,
  whose sheet was the slowest thing at about 4 s.
- **The page:** two tabs, full storage, Back across loads and Forget, edited addresses, the slider's
  keys, sorting, search, and a phone's width.

### Bug

**1. Capitals split a customer in two if the name has a Turkish ı or İ.**

    Işık Ltd,Small,Solo,monthly,100,2025-01,2026-03
    IŞIK LTD,Small,Pro,monthly,200,2026-04,

- **Right answer:** one customer, with Upgraded +$100.00 and 200.0% kept, net. README.md says that
  capitals make no difference, and SPEC.md that a change of plan is never a cancellation.
  `Émile Ltd` and `ÉMILE LTD` do give that answer.
- **What it did:** it read 2 customers, and gave Canceled −$100.00, New +$200.00 and 0.0% kept, with
  no warning. Likewise, someone who leaves as `İpek` and comes back as `ipek` is New.

### For the owner to decide

These follow the written rules, or fall where those are silent, but could hurt a founder.

1. **A free trial that crosses a month's end cancels a paying customer.** After
   `Ash,Small,Pro,monthly,250,2025-01-14,` put `Ash,Small,Trial,monthly,0,2026-03-20,2026-04-03`.
   Ash falls to $0 in March and cancels in April, though Pro has no end. Rows sorted newest first
   do the same if a renewal overlaps a month's end. The page lists the replaced row after loading,
   but that notice is gone after a reload, and then only the customer's sheet says so.
2. **Names that look the same can be two customers.** `Ash Co` with a plain space, and then with a
   no-break space, turns a change of plan into Canceled and New, with no warning. The other way
   round, `Weiß GmbH` and `Weiss GmbH` are one customer, whose overlap is listed as a replacement.
3. **A spreadsheet that turns a Last of `2026-03` into `2026-03-01` loses March.** With March as the
   closing month, "held at $100.00" becomes "fell from $100.00 a month to nothing". The form warns
   of this in advance, but the page says nothing of a file that has it.
4. **A row that's cut off before its Last renews for ever.** A file that ends in
   `Ash,Small,Pro,monthly,100,2025-01,` loads, and only its counts hint that anything is missing.
5. **Two stray quotes swallow the rows between them.** With `"Ash` as the Customer of row 2 and
   `Cob 12"` as that of row 4, three rows load as one contract, under a name that's three lines
   long. That's valid CSV, so it isn't refused.
6. **A file that's too large to keep removes the books that were kept.** The page says that the new
   ones won't outlast a reload, but not that the old ones are gone.
7. **A fee paid before a contract's first month is in no plan's view.** A $500 fee on 2026-02-25, for
   a Pro contract from 2026-03-05, is "$500.00 left out" in all, and $0.00 with Pro, the only plan.
8. **Someone who has had only short trials can't be found in the list,** even by searching, so
   there's no way to the sheet that says why they aren't counted.

## 2027-01-08, of 3af836f

A second look at the same code, where the first review didn't go. It found one more bug, which needs
plans named in Hebrew or Arabic, and no wrong amount. The browser, the closing month and the heading
are as above. The bug and the cases above are still open.

### What was tried

- **Stale figures.** 309 views were reached by random clicks, Back, Forward, and loads in this tab
  and another. The sidebar, the charts, the causes, the ledger and the sheet were each time the same
  as in a fresh page at that address.
- **What's only tested:** single causes and the board summary, against sums done by hand, where a
  discount or a pause ends as the plan, the seats or the billing changes.
- **Names:** 18,000 rows with names made of quotes, formula signs and control characters gave the
  same download after a reload. Also names that are very long, look like HTML, or run right to left.
- **Choosing a file:** a million empty rows (about 1 s), two exports joined, the row numbers of
  mistakes, a file edited after it's chosen, and dropping two files or a folder.
- **The browser:** dragging the slider, touch, dark mode, widths from 320, printing, blocked storage,
  seven time zones, and going Back to a cached page after Forget.

### Bug

**1. A change of plan is shown backwards if both plans are named in Hebrew or Arabic.** Here Ash
moves from בסיסי (Basic), at $100, to the plan in the second row, מתקדם (Advanced), at $250.

    Ash,Small,בסיסי,monthly,100,2025-01,2026-03
    Ash,Small,מתקדם,monthly,250,2026-04,

- **Right answer:** the arrow points from Basic to Advanced, as it does in "Solo → Pro". README.md
  allows any names for plans.
- **What it did:** it drew Advanced on the left, then →, then Basic, so the arrow points at the plan
  that Ash left. That's so in the customer list, in "Why it moved" and on Ash's sheet, and for the
  Arabic أساسي and متقدم too. The amounts are right. It shows only on the screen, since the page's
  text has the names in the right order.

### For the owner to decide

1. **The summary's "Largest losses" can miss the largest cancellation.** It goes by each customer's
   net change, and doesn't say so. With `Big,Large,Pro,monthly,9000,2026-02,2026-10` and
   `Cob,Small,Pro,monthly,10,2025-01,2026-05`, the summary has Canceled −$9,010.00, and its only loss
   is Cob's −$10.00. Big isn't named anywhere in it, even with Canceled chosen.
2. **Whether a sale is New depends on the day that its free trial began.** After a $0 trial from
   2026-03-06 to 2026-03-20, a $250 contract is New +$250.00. After one from 2026-03-20 to
   2026-04-03, it's New $0.00 and Upgraded +$250.00. Someone who takes that second trial and doesn't
   buy counts as Canceled, and lowers the monthly share of customers kept.
3. **A discount or a pause outside its contract's months is accepted without a word.** On a $100
   contract from 2026-01, a mistyped `25% 2025-01 to 2025-06` changes no figure, yet the sheet says
   "25% off in Jan 2025 – Jun 2025, so $75.00 a month".
4. **A link to loaded books can show another view, with no warning.** Copy one with Pro chosen, load
   a file that has no Pro, and go back to it: it shows all of the new books. README.md names the gap.
5. **A change of plan at the same price is "Unchanged"** in the list with no plan chosen, beside
   "Solo → Pro". It's not among the movements on the sheet, which says it's "their whole history".
6. **A file that's edited between choosing it and Load is blamed on its encoding:** "It can't be read
   as text. Save it as “CSV UTF-8”". Choosing it again is all that it needs.
7. **Printing Larkspur's board summary gives two blank pages** after its one page.
