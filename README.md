# catchnotes

catchnotes does the arithmetic in a fishing cooperative's trip notes. The clerk writes up a trip in ordinary sentences, and ends each calculation with the marker `=>`. The command writes each answer after its marker, divides the proceeds by the agreed shares, and works out each person's cash. It leaves the written story as it is.

## From prices to each person's cash

The cooperative keeps its prices and shares in one file, such as examples/prices.txt:

    Prices agreed by the cooperative on 3 January.

    pump price = 990 francs per liter
    ice price = 1 500 francs per crate
    sardinella price = 425 francs per kg
    thiof price = 4 500 francs per kg
    crate weight = 25 kg per crate  # for sardinella

    agreed shares = 60% for the crew, 25% for the boat and 15% for the engine
    repayment limit = 50%

Each trip has its own note, such as examples/trip.txt. Build the command once, and then run it on that note, from the project's folder:

    stet build
    tmp/main examples/trip.txt --prices examples/prices.txt --print

It prints this. The clerk typed all of it but the answers in braces, and the last line gives the cash to hand over.

    Friday 8 January. The Ndèye Fatou left Kayar at 5, on a calm sea.

    Fuel equals forty liters times the pump price => {39 600 francs} paid by Awa
    ice = 6 crates at ice price => {9 000 francs}

    Moussa found the shoal near noon, and they were home by dark.

    sardinella = 23 crates × crate weight => {575 kg}
    sales = sardinella × sardinella price + 12.5 kg × thiof price => {300 625 francs}
    proceeds = sales - fuel - ice - dues => {246 012 francs}

    Divide the proceeds by the agreed shares => {246 012 francs: 147 607 for crew, 61 503 for boat, 36 902 for engine}
    Divide crew pay by 2 for Moussa, 1 for Ibou and 1 for Cheikh => {147 607 francs: 73 803 for Moussa, 36 902 for Ibou, 36 902 for Cheikh}

    dues = round(2% of sales) => {6 013 francs}

    Ibou owes 25 000 F => {25 000 francs} for rice
    Cheikh owes 5 L × pump price => {4 950 francs}
    Settle up => {222 611 francs in cash: 61 503 for boat, 36 902 for engine, 73 803 for Moussa, 18 451 for Ibou (earned 36 902, still owes 6 549), 31 952 for Cheikh (earned 36 902, still owes 0)}

Without `--print`, the command saves the answers in the note itself, which has to be UTF-8 text. If you change a figure, run it again, and it rewrites every answer. The price file is optional, and is written like a note.

An error takes the place of its line's answer, and is listed on the terminal too. The command exits with 0 if all is well, with 1 if some lines have errors, and with 2 if a file can't be read or saved or the command line is wrong.

## Writing a note

Put one calculation on a line. It may use names from above it, from below it or from the price file.

| For | Write |
|-|-|
| A name | `pump price = 990 F/L`, or `The pump price equals 990 francs per liter.` It needs no marker. |
| Arithmetic | `+ - * × x / ÷` and brackets, or `plus`, `minus`, `times` and `divided by` |
| Numbers | `1 500 000`, `12.5`, `12,5`, `forty-five`, `2 million`. Never `1,500`, `1.500` or `1500,000`, though `0,125` is fine. `1/2 of sales` is fine, but write `0.5%` and `0.5 crate`, since `1/2%` and `1/2 crate` are refused. |
| Units | `francs`, `F`, `FCFA`; `kilograms`, `kilos`, `kg`; `liters`, `litres`, `L`; `crates`, `caisses` |
| A sale | `12 crates of sardinella at 9 000 F per crate =>` |
| Crates as kilograms | `12 crates × 25 kg per crate =>` |
| A percentage, rounded | `dues = round(2% of sales) =>` |
| Shares | `agreed shares = 60% for crew, 25% for boat and 15% for engine`, or `3 for crew, 1 for boat and 1 for engine` |
| Dividing | `divide proceeds by agreed shares =>`. The list itself may follow `by` too. Story may lead up to it, if it ends with a colon or a full stop, as in `Today: divide …`. |
| Equal parts | `divide crew pay equally among Ibou, Cheikh and Lamine =>` |
| What someone got | `crew pay`, as in `divide crew pay by 2 for Moussa and 1 for Ibou =>` |
| A debt | `Ibou owes 5 L × pump price =>`, in whole francs |
| Each person's cash | `settle up =>` |
| A list | `- ice = 9 000 F`, `— ice = 9 000 F`, `1) ice = 9 000 F` or `1. ice = 9 000 F` |
| A remark | `ice = 9 000 F  # from Awa's shop`, or any words after the answer |

You may write words after a marker, as in `40 L × pump price => paid by Awa`. An arrow that follows no calculation, as in `Kayar => Dakar`, is story. A bare marker or an old answer is always answered, so take it off a line that you put behind a `#`. A `#` before a number in a label is no remark, so `Receipt #12: Ibou owes 5 000 F =>` is a debt.

To replace a price from the price file, put just its name before the equals sign, as in `pump price = 1 050 F/L` or `Today: pump price = 1 050 F/L`. With `Today the pump price = …` you might mean that price or another. So the price is in doubt, and each line that uses it gets an error that says what to mend.

NOTES.md has the finer rules, including those on doubts.

## Settling up

`settle up =>` totals each party's shares and takes off its debts. It covers all of the note's divisions and debts, above or below it, and none in the price file.

    repayment limit = 50%
    Divide 106 000 F by 66 for crew and 40 for Moussa => {106 000 francs: 66 000 for crew, 40 000 for Moussa}
    food = 6 000 F
    Divide crew pay - food equally among Moussa, Ibou and Cheikh => {60 000 francs: 20 000 for Moussa, 20 000 for Ibou, 20 000 for Cheikh}
    Ibou owes 15 000 F => {15 000 francs} for rice
    Settle up => {96 000 francs in cash: 6 000 for crew, 60 000 for Moussa, 10 000 for Ibou (earned 20 000, still owes 5 000), 20 000 for Cheikh}

- A party earns its shares, less what's divided out of its pay, directly or through definitions. So the food money stays with `crew`.
- Its debts are kept back, up to `repayment limit` of its earnings, rounded down to a franc. Negative earnings give no cash, and add to the debt.
- The name `Ibou pay` stands for his share before debts.

If either file defines `smallest coin`, each party's cash is rounded to the nearest multiple of it, and a half goes up. Francs paid over are added to what it still owes, and francs paid short are due to it. The total is that of the rounded cash.

    smallest coin = 25 F
    repayment limit = 50%
    Divide 2 020 F by 2 for Moussa, 1 for Awa and 1 for Ibou => {2 020 francs: 1 010 for Moussa, 505 for Awa, 505 for Ibou}
    Moussa owes 15 F => {15 francs}
    Ibou owes 400 F => {400 francs}
    Settle up => {1 775 francs in cash: 1 000 for Moussa (earned 1 010, still owes 5), 500 for Awa (earned 505, is due 5), 275 for Ibou (earned 505, still owes 170)}

If the limit leaves some of a party's debt unpaid, its cash is never rounded down, since that would keep back more than the limit. So Ibou's 253 francs become 275, and not 250.

If neither file defines those two names, the limit is 100% and nothing is rounded.

The settlement shows an error if a division, a debt, the limit or the coin has one or is in doubt. It also refuses:
- a debtor who is party to no division, as a misspelled one is
- any `owes` or `divide` in your own words that isn't a debt's or a division's, so put story that has those words behind a `#`
- a division whose amount uses a party's pay only within what it subtracts, directly or through definitions
- a division whose amount uses the pay of two parties
- dividing more than a pay
- a limit that isn't from 0% to 100%
- a coin that isn't whole francs above 0

To divide the rest, give the first part a name, and subtract that. `proceeds - boat pay` doesn't say whose money it is, so a settlement refuses it. `crew pay - 2% of crew pay` is fine, and comes out of the crew's pay.

    proceeds = 100 000 F
    boat part = 60% of proceeds
    Divide boat part equally among boat => {60 000 francs: 60 000 for boat}
    Divide proceeds - boat part equally among Ibou and Awa => {40 000 francs: 20 000 for Ibou, 20 000 for Awa}
    Settle up => {100 000 francs in cash: 60 000 for boat, 20 000 for Ibou, 20 000 for Awa}

## Slips that can cost money

The command may give no warning of these, so look for them before you pay.

Divisions and debts:
- A division that's pasted twice can count twice, and a loss that's divided twice becomes cash. A second `settle up` repeats the first, so don't pay it again.
- `owe`, `owed` and `Divided` don't stop a settlement, which leaves those lines out.
- `A. Diop owes …` is charged to `Diop`. A debt of a party whose pay is all divided comes off nobody's cash.
- `Then divide …` pays nobody. Nor does a division with no marker, or one on a line that defines a name or has another calculation before it. A settlement refuses such a note, but other lines go on using a `crew pay` from the price file.
- A `#` hides the rest of its line, unless it's directly before a digit and doesn't begin the line. So `Receipt # 12: Ibou owes … => for rice` and `#12: Ibou owes … => for rice` are left out of a settlement.

Prices:
- `Last year: pump price = …` sets today's price, and `pump_price = …` doesn't.
- The old price also stays in use after `the pump price was 1 050`, `pump price: 1 100 F/L`, `pump price (St. Louis) = …`, `pump price at 5:30 = …` and `fuel = 40 L × pump price => paid. Today: pump price = …`.
- A second `--prices` replaces the first.

Figures and saving:
- `60 000 F ÷ 1/2` divides twice, so write `60 000 F ÷ (1/2)`. `round(5% / 2)` is 0, since `5% / 2` is the plain number 0.025.
- An old answer that's wrapped over two lines stays beside the new one. Your own braces directly after a marker are overwritten.
- If an editor saves the note in the instant that the command replaces it, that edit is lost. So save first, then run the command, and then reload the note.

## What's proved, and what's only tested

**The proofs cover the working out. Reading your words, and wording the answers, are only tested.** `stet prove` checks the proofs, and `stet test --scripts` runs the tests. Each rule below holds for the note as the command has read it. These steps are only tested:
- finding the lines, the markers and the old answers, and telling a calculation, a division or a debt from story
- reading numbers, units, names and lists of shares
- finding a name's definition, with the note's ahead of the price file's, and finding the doubts
- handing each line's own figures to the arithmetic, the division or the settlement, and taking a formula's steps in order
- writing out each answer, with its figures, and the text on the terminal

These rules are proved for every run that finishes:
- **Your text.** It's kept byte for byte and in order, with answers put in after markers. All that's ever dropped is braces directly after a marker, with what's in them and the blanks before them.
- **Answers.** Each old answer that's found is replaced, and each bare marker that's found is answered. The answer is that line's own value, or else `error: …`.
- **Today's figures.** A line is worked out from the final values of its names. A name stands for its definition's amount, and `crew pay` for the crew's own francs.
- **No value rests on an error.** A line gets no value if it's in a circle, or uses a name that has no value or is in doubt, even by way of other lines or the price file.
- **An error doesn't spread to unrelated lines.** A line only gets one if its own calculation is refused, if it uses a name that's in doubt or isn't defined just once, or if it depends on such a line or on a circle. That a sound calculation or settlement is never refused, and which line an error blames or calls circular, are only tested.
- **Errors are reported.** Each error that's written in the note is reported with its line's number. So is a circle, a clash of units or a doubt on a line with no marker, if that's the error found for it. Nothing else is reported.
- **The exit code.** Once the note is filled, it's 1 if an error is reported, and otherwise 0. It's 2 if reading, printing or saving fails.
- **Arithmetic.** Each sum, difference, product, quotient and `round` is exact, and units multiply and divide as they should. Adding or subtracting is refused as incompatible just when the two units differ.
- **Shares.**
  - They're whole francs, add up to exactly the amount divided, and are each less than a franc from their exact share.
  - The odd francs go to those who lost most by rounding down, and on a tie to the first named.
  - Percentages, and shares that are all below 1, are only accepted if they add up to 100%.
  - Once the shares are accepted, a division succeeds just when its amount is whole francs and fits in 64 bits.
- **Settling.**
  - A settlement only gets a value if each division and debt that it covers has one. The same goes for the limit and the coin, if they're defined, and neither may be in doubt. That it covers all of the note's divisions and debts, and refuses a stray `owes` or `divide`, is only tested.
  - A party earns its shares, less what's divided out of its pay. All earnings add up to what's divided out of nobody's pay. That may differ from the trip's proceeds, since money that you divide twice counts twice.
  - No more than a pay is divided out of it, and no more than 0 if it's a loss. Finding whose pay a division comes out of, and refusing one that only subtracts a pay, are only tested.
  - A debt is accepted just when it's whole francs and not below 0, a coin when it's whole francs above 0, and a limit when it's a percentage from 0% to 100%.
- **Each party's cash.** These hold for each party's own figures. That the answer lists every party with those figures, its total, and what happens if the limit or the coin isn't defined, are only tested.
  - Its cash, plus what it's due, less what it still owes, is exactly its earnings less its debts. Cash, what's due and what's owed are whole francs and never negative, and nobody both owes and is due.
  - No more than the limit goes to repay debts, before rounding or after it. Before rounding, a debt only remains if one more franc would pass the limit.
  - Cash is a multiple of the coin, and less than one coin from the unrounded cash. It's rounded up if a debt remained, and otherwise to the nearest coin, with a half going up.
- **The file.** What's printed, or handed over to be saved, is the named note, filled in from the named price file. Only that note is ever saved, and never with `--print`. Taking those names from the command line is only tested.

Three things that those proofs rest on are checked on every run, which stops before saving if one is false: that the lines are worked out in a sound order, that reducing a fraction leaves no remainder, and that no answer has a brace or a line break in it. That a run never stops in that way is only tested.

These are only tested too:
- that an amount such as `200 F / 2` counts as whole francs, and that only very long numbers are refused as too long
- that a bullet or a label before a division or a debt changes nobody's share or cash
- that a second run changes nothing
- that a crash, a power cut or a second run at the same time leaves the old note or the new one

Slow models check the answers to generated notes, with names, doubts, units, quotients, percentages, `round`, shares, divisions, pay names, debts, settlements and coins.
