# Reviews

## 8 January 2027, at ada701a

I read the code and ran the built program:
- 65 notes written by hand, on the edges of coins, limits, doubts, labels, remarks, pay names and old answers.
- 4 000 drawn settlements, with losses, debts, limits and coins in either file, against a separate model of README.md's rules. All agreed.
- 12 000 jumbles of keywords, signs and odd characters. None crashed, changed the clerk's text, or changed on a second run.
- Links, pipes, a note as its own price file, text that isn't UTF-8, four runs at once, and an edit during a run. Nothing was lost.
- A sum of 200 000 terms, a figure of a million digits, and 3 000 settled trips in one note. Each took under 2 seconds.

### Bug: a slip in the price file's limit or coin is passed over, and the wrong cash is paid

With this price file:

    Today the repayment limit = 50%

this note gets no warning, and exits with 0:

    Divide 40 000 F equally among Ibou => {40 000 francs: 40 000 for Ibou}
    Ibou owes 25 000 F => {25 000 francs}
    Settle up => {15 000 francs in cash: 15 000 for Ibou (earned 40 000, still owes 0)}

**The right answer** is an error on the settlement that names the price file's line, and exit code 1. README.md says that if neither file defines the limit or the coin, this very slip "puts that name in doubt for the settlement". It makes no exception for the price file, which "is written like a note", and is where the example keeps the limit. The same line in the note does get the error. Here the limit becomes 100%, so 62.5% of Ibou's earnings are kept back, and he's 5 000 francs short of the 20 000 that 50% leaves him. Every trip that shares the price file is settled that way.

The coin has the same fault. With `smallest coin (Kayar) = 50 F` in the price file, `Divide 39 091 F equally among Moussa =>` and `Settle up =>` give `39 091 for Moussa`, unrounded, and exit with 0.

NOTES.md can be read as saying that only the note's lines raise doubts. But for any other name, a slip in its only definition shows as "isn't defined". Just these two give a wrong figure instead.

### For the owner to decide

Each of these follows README.md or NOTES.md, but could cost someone money or text. I ran them all, and they exit with 0 unless I say otherwise.

1. **A debtor's cash goes up to the next coin, where the ticket asks for the nearest.** This is the open question in NOTES.md. It can also pay a debtor more than someone who owes nothing. If Ibou and Awa each earn 20 005, Ibou owes 25 000, the limit is 0% and the coin is 25, he gets 20 025 and she gets 20 000.
2. **A `#` that means "number" hides the rest of its line.** `Receipt #12: Ibou owes 5 000 F => for rice` and `Sale #2: divide 9 000 F equally among Ibou and Awa => paid` get no answer, and the settlement leaves them out. `Trip #12: pump price = 1 050 F/L` leaves the old price in use.
3. **"The rest" is taken out of the pay that it subtracts.** With `proceeds = 100 000 F`, `Divide 60% of proceeds equally among boat =>` and `Divide proceeds - boat pay equally among Ibou and Awa =>`, the settlement gives the boat 20 000 and not 60 000. Its total is 60 000, so 40 000 francs go to nobody.
4. **The same money can be paid out twice.** Divide 100 000 F between crew and boat, then `Divide crew pay - food equally among Ibou and Awa =>` and `Divide food equally among cook =>`, with `food = 6 000 F`. The crew keeps the 6 000, the cook gets it too, and the total is 106 000. A division or a debt that's pasted twice counts twice as well.
5. **Only the words `owes` and `divide` stop a settlement.** It leaves out `Ibou and Awa owe 5 000 F => for rice` and `Divided 900 F equally among Ibou and Awa => paid`. `Ibou owed 5 000 F =>` gets an error and exit code 1, but the settlement still shows cash without that debt. In `Ibou owes 500 F => and 200 F for tea`, the 200 is story.
6. **Some ways of setting a figure leave the old one in use.**
   - Those that README.md warns of: `pump price: 1 100 F/L`, `pump price (St. Louis) = 1 100 F/L`, and `fuel = 40 L × pump price => paid. Today: pump price = 1 100 F/L`.
   - `Today the pump price = pump price + 60 F/L`, `pump price => 1 050 F/L` and `pump-price = 1 050 F/L`.
   - `smallest coin: 25 F` and `smallest coins = 25 F`, after which nothing is rounded.
   - `Today the repayment limit = 25%`, in a note that also has `repayment limit = 50%`.
   - `From 8 January the pump price = 1 050 F/L`, in a price file that also has `pump price = 990 F/L`.
7. **`Then divide 900 F equally among crew => paid` pays nobody.** If the note has no settlement, `crew pay` quietly comes from the price file.
8. **An old answer that's been disturbed stays in the note.** If an editor wraps it over two lines, or puts a no-break space before it, the line becomes `ice × 2 => {18 000 francs} {10 000 francs}`. If `=>` is turned into `⇒`, only the stale figure shows.
9. **The clerk's own braces after a marker are overwritten.** `Ibou owes 500 F => {for rice}` loses "for rice".
10. **A dash before the first figure is a bullet.** `- 5 000 F + 20 000 F =>` gives 25 000 francs.
