# Reviews

## 8 January 2027, at ada701a

I read the code and ran the built program:
- 65 notes written by hand, on the edges of coins, limits, doubts, labels, remarks, pay names and old answers.
- 4 000 drawn settlements, with losses, debts, limits and coins in either file, against a separate model of README.md's rules. All agreed.
- 12 000 jumbles of keywords, signs and odd characters. None crashed, changed the clerk's text, or changed on a second run.
- Links, pipes, a note as its own price file, text that isn't UTF-8, four runs at once, and an edit during a run. Nothing was lost.
- A sum of 200 000 terms, a figure of a million digits, and 3 000 settled trips in one note. Each took under 2 seconds.

### Bug: a slip in the price file's limit or coin is passed over, and the wrong cash is paid

With this price file:

    Today the repayment limit = 50%

this note gets no warning, and exits with 0:

    Divide 40 000 F equally among Ibou => {40 000 francs: 40 000 for Ibou}
    Ibou owes 25 000 F => {25 000 francs}
    Settle up => {15 000 francs in cash: 15 000 for Ibou (earned 40 000, still owes 0)}

**The right answer** is an error on the settlement that names the price file's line, and exit code 1. README.md says that if neither file defines the limit or the coin, this very slip "puts that name in doubt for the settlement". It makes no exception for the price file, which "is written like a note", and is where the example keeps the limit. The same line in the note does get the error. Here the limit becomes 100%, so 62.5% of Ibou's earnings are kept back, and he's 5 000 francs short of the 20 000 that 50% leaves him. Every trip that shares the price file is settled that way.

The coin has the same fault. With `smallest coin (Kayar) = 50 F` in the price file, `Divide 39 091 F equally among Moussa =>` and `Settle up =>` give `39 091 for Moussa`, unrounded, and exit with 0.

NOTES.md can be read as saying that only the note's lines raise doubts. But for any other name, a slip in its only definition shows as "isn't defined". Just these two give a wrong figure instead.

### For the owner to decide

Each of these follows README.md or NOTES.md, but could cost someone money or text. I ran them all, and they exit with 0 unless I say otherwise.

1. **A debtor's cash goes up to the next coin, where the ticket asks for the nearest.** This is the open question in NOTES.md. It can also pay a debtor more than someone who owes nothing. If Ibou and Awa each earn 20 005, Ibou owes 25 000, the limit is 0% and the coin is 25, he gets 20 025 and she gets 20 000.
2. **A `#` that means "number" hides the rest of its line.** `Receipt #12: Ibou owes 5 000 F => for rice` and `Sale #2: divide 9 000 F equally among Ibou and Awa => paid` get no answer, and the settlement leaves them out. `Trip #12: pump price = 1 050 F/L` leaves the old price in use.
3. **"The rest" is taken out of the pay that it subtracts.** With `proceeds = 100 000 F`, `Divide 60% of proceeds equally among boat =>` and `Divide proceeds - boat pay equally among Ibou and Awa =>`, the settlement gives the boat 20 000 and not 60 000. Its total is 60 000, so 40 000 francs go to nobody.
4. **The same money can be paid out twice.** Divide 100 000 F between crew and boat, then `Divide crew pay - food equally among Ibou and Awa =>` and `Divide food equally among cook =>`, with `food = 6 000 F`. The crew keeps the 6 000, the cook gets it too, and the total is 106 000. A division or a debt that's pasted twice counts twice as well.
5. **Only the words `owes` and `divide` stop a settlement.** It leaves out `Ibou and Awa owe 5 000 F => for rice` and `Divided 900 F equally among Ibou and Awa => paid`. `Ibou owed 5 000 F =>` gets an error and exit code 1, but the settlement still shows cash without that debt. In `Ibou owes 500 F => and 200 F for tea`, the 200 is story.
6. **Some ways of setting a figure leave the old one in use.**
   - Those that README.md warns of: `pump price: 1 100 F/L`, `pump price (St. Louis) = 1 100 F/L`, and `fuel = 40 L × pump price => paid. Today: pump price = 1 100 F/L`.
   - `Today the pump price = pump price + 60 F/L`, `pump price => 1 050 F/L` and `pump-price = 1 050 F/L`.
   - `smallest coin: 25 F` and `smallest coins = 25 F`, after which nothing is rounded.
   - `Today the repayment limit = 25%`, in a note that also has `repayment limit = 50%`.
   - `From 8 January the pump price = 1 050 F/L`, in a price file that also has `pump price = 990 F/L`.
7. **`Then divide 900 F equally among crew => paid` pays nobody.** If the note has no settlement, `crew pay` quietly comes from the price file.
8. **An old answer that's been disturbed stays in the note.** If an editor wraps it over two lines, or puts a no-break space before it, the line becomes `ice × 2 => {18 000 francs} {10 000 francs}`. If `=>` is turned into `⇒`, only the stale figure shows.
9. **The clerk's own braces after a marker are overwritten.** `Ibou owes 500 F => {for rice}` loses "for rice".
10. **A dash before the first figure is a bullet.** `- 5 000 F + 20 000 F =>` gives 25 000 francs.

## 8 January 2027, second review, at 68aa090

The code hasn't changed since the review above, and its bug is still there. I read the code, and ran the built program where that review hadn't:
- About 60 notes written by hand: punctuation from a word processor or a phone, abbreviations and initials, other line breaks, fractions and percentages inside longer calculations, losses divided again, and amounts and shares at the edge of 64 bits.
- 30 000 calculations built from known answers, with numbers in words and figures, the spellings of operators and units, brackets, percentages and `round`. All agreed.
- The command line: repeated and mistyped options, swapped files, file names that are very long or not UTF-8, and a price file that's cut short.
- Saving: a limit on file size, a full output, and 150 runs killed near their end. Each left the old note or the new one, and no stray file remained.
- Wide notes: 5 000 debtors who each use their own pay took 0.3 seconds, and 5 000 lines that depend on one circle took under 3.

### Bug: a long dash isn't taken for a bullet, so its line is passed over

The long dash, `—`, is the usual one for a list in French. With this price file:

    pump price = 990 F/L
    agreed shares = 60% for crew, 25% for boat and 15% for engine
    crew pay = 5 000 F

this note gets no warning, and exits with 0:

    — 40 L × pump price => paid by Awa
    — Divide 100 000 F by agreed shares => paid
    each = crew pay / 5 => {1 000 francs}

**The right answer** is 39 600 francs on line 1, 60 000 for the crew on line 2, and 12 000 francs on line 3, as it is with `-` or `–`. NOTES.md says that "a dash or a star, and then a space, at the start of a line is a bullet", and its rule 8 that a bullet before a division changes nobody's share. Here the division pays nobody, and line 3 is worked out from the price file's `crew pay`.

The wrong figure needs a pay name in the price file. Without one, the harm is answers that are silently missing, as on `— Settle up => on the beach`, or errors on sound lines: `— ice = 9 000 F` leaves `ice` undefined. A settlement does refuse the division. The hyphens U+2010 and U+2011, which look just like `-`, hide a division too.

### For the owner to decide

None of these breaks a written rule, but each could cost someone money. I ran them all, and they exit with 0.

1. **An initial or an abbreviation is dropped as story.** `A. Diop owes 5 000 F =>` is taken from the cash of `Diop`, in a crew that also has `Awa Diop`. `Prev. pump price = 950 F/L` and `Max. pump price = 1 200 F/L` replace today's price, and so do `Last year: pump price = …` and `Mbour: pump price = …`.
2. **`1500.000 F` and `1 500,000 F` are 1 500 francs.** A clerk who writes them probably means a thousand times more. `150.000 F` is refused for just that reason.
3. **A second `--prices` silently replaces the first.** With `--prices cooperative.txt --prices today.txt`, a limit of 50% in the first is lost. Ibou earns 40 000, owes 25 000, and gets 15 000 and not 20 000. The same happens if the price file's lines end in a lone carriage return.
4. **A later `settle up` pays the earlier one again.** Divide 10 000 F, settle up and pay, and then add a division of 6 000 F and a second `settle up`. Both now say 16 000, so the record of what was handed over is gone too.
5. **A loss that's divided twice becomes cash.** If `crew pay` is -9 000 and `Divide crew pay equally among Ibou and Awa =>` is pasted twice, the settlement hands `crew` 9 000 francs, and each of the two owes 9 000. With a gain, the same slip is refused.
6. **Some debts are never collected.** `crew owes 6 000 F =>`, once all of `crew pay` is divided, comes off nobody's cash, and only shows as `0 for crew (earned 0, still owes 6 000)`. `Ibou owes 25 000 F =>` in the price file leaves no trace at all.
7. **Dividing by a fraction divides twice.** `60 000 F ÷ 1/2` and `60 000 F divided by 1/2` give 30 000 francs, and not 120 000. `1÷2% of 400 000 F` gives 20 000 000, where `1/2%` is refused.
8. **A percentage that's multiplied or divided becomes a plain number.** So `round(5% / 2)` is 0, where `round(2.5%)` is 3%, and `200 + 10% × 2` is 200.2, where `200 + 10%` is refused.
9. **An underscore or a hyphen hides a word.** `_pump price_ = 1 050 F/L`, as a phone writes italics, and `pump_price = …` leave the old price in use, where `*pump price* = …` raises a doubt. A settlement leaves out `_Divide 9 000 F equally among Ibou and Awa_ => paid`. `12 crates of sardinella-spoiled` is 12 crates, even with `spoiled = 2 crates`.
10. **A name that begins with a unit and `of` isn't found after `/`.** With `liter of fuel = 990 F` and `fuel = 40 L`, `39 600 F / liter of fuel` gives 1 584 000 francs, and not 40.
