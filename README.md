# catchnotes

Fills in the answers in a fishing cooperative's trip notes, and leaves the written story intact. End a line with the marker `=>`, run the command, and the answer appears after it in braces:

    Friday 8 January. The Ndèye Fatou left Kayar at 5, on a calm sea.

    Fuel equals forty liters times the pump price => {39 600 francs} paid by Awa
    proceeds = sales - fuel - ice - dues => {246 012 francs}
    Divide the proceeds by the agreed shares => {246 012 francs: 147 607 for crew, 61 503 for boat, 36 902 for engine}

Braces directly after a marker belong to the command, which rewrites them on every run. All the rest is yours.

## Running it

    stet build
    tmp/main examples/trip.txt --prices examples/prices.txt --print

That prints the filled note. Without `--print`, the answers are saved in the note itself, which has to be UTF-8 text. The price file is optional, and is written like a note.

It exits with 0 if all is well, with 1 if some lines have errors, and with 2 if a file can't be read or saved or the command line is wrong. An error takes the place of its line's answer, and is listed on the terminal too.

## Writing a note

Put one calculation on a line. It may use names from above it, from below it or from the price file.

| For | Write |
|-|-|
| A name | `pump price = 990 F/L`, or `The pump price equals 990 francs per liter.` It needs no marker. |
| Arithmetic | `+ - * × x / ÷` and brackets, or `plus`, `minus`, `times` and `divided by` |
| Numbers | `1 500 000`, `12.5`, `12,5`, `forty-five`, `2 million`. Never `1,500`, `1.500` or `1500,000`, though `0,125` is fine. `1/2 of sales` is fine, but write `0.5%` and `0.5 crate`, since `1/2%` and `1/2 crate` are refused. |
| Units | `francs`, `F`, `FCFA`; `kilograms`, `kilos`, `kg`; `liters`, `litres`, `L`; `crates`, `caisses` |
| A sale | `12 crates of sardinella at 9 000 F per crate =>` |
| Crates as kilograms | `12 crates × 25 kg per crate =>` |
| A percentage, rounded | `dues = round(2% of sales) =>` |
| Shares | `agreed shares = 60% for crew, 25% for boat and 15% for engine`, or `3 for crew, 1 for boat and 1 for engine` |
| Dividing | `divide proceeds by agreed shares =>`. The list itself may follow `by` too. Story may lead up to it, if it ends with a colon or a full stop, as in `Today: divide …`. |
| Equal parts | `divide crew pay equally among Ibou, Cheikh and Lamine =>` |
| What someone got | `crew pay`, as in `divide crew pay by 2 for Moussa and 1 for Ibou =>` |
| A debt | `Ibou owes 5 L × pump price =>`, in whole francs |
| Each person's cash | `settle up =>` |
| A list | `- ice = 9 000 F`, `— ice = 9 000 F`, `1) ice = 9 000 F` or `1. ice = 9 000 F` |
| A remark | `ice = 9 000 F  # from Awa's shop`, or any words after the answer |

An arrow with words after it is a marker if it follows a definition, a division, a debt, `settle up`, or a calculation that joins two or more amounts and whose names are all defined. So `40 L × pump price => paid by Awa` gets an answer, and `Kayar - Dakar => by truck` is story. So is such an arrow after a date, as in `8/1/2027 => Dakar`, or in a `#` remark. A bare marker or an old answer is always answered, so take it off a line that you put behind a `#`.

A `#` directly before a digit begins no remark, so `Receipt #12: Ibou owes 5 000 F =>` is a debt. It may stand in a label or in story, but `ice = 9 000 F #12` can't be read. **Any other `#` hides the rest of its line, and so does one that begins the line, after any bullet.** So `Receipt # 12: Ibou owes … => for rice` and `#12: Ibou owes … => for rice` are left out of a settlement, with no warning.

**`Then divide …` pays nobody, and neither does a division with no marker,** or one on a line that defines a name or has another calculation before it. If the price file has a `crew pay`, it stays in use, so check that each division got its answer. A settlement refuses such a note.

NOTES.md has the finer rules.

## Settling up

`settle up =>` totals each party's shares and takes off its debts. It covers all of the note's divisions and debts, above or below it, and none in the price file.

    repayment limit = 50%
    Divide 106 000 F by 66 for crew and 40 for Moussa => {106 000 francs: 66 000 for crew, 40 000 for Moussa}
    food = 6 000 F
    Divide crew pay - food equally among Moussa, Ibou and Cheikh => {60 000 francs: 20 000 for Moussa, 20 000 for Ibou, 20 000 for Cheikh}
    Ibou owes 15 000 F => {15 000 francs} for rice
    Settle up => {96 000 francs in cash: 6 000 for crew, 60 000 for Moussa, 10 000 for Ibou (earned 20 000, still owes 5 000), 20 000 for Cheikh}

- A party earns its shares, less what's divided out of its pay, directly or through definitions. So the food money stays with `crew`.
- Its debts are kept back, up to `repayment limit` of its earnings, rounded down to a franc. Negative earnings give no cash, and add to the debt.
- `Ibou pay` is still his share before debts.

If either file defines `smallest coin`, each party's cash is rounded to the nearest multiple of it, and a half goes up. Francs paid over are added to what it still owes, and francs paid short are due to it. The total is that of the rounded cash.

    smallest coin = 25 F
    repayment limit = 50%
    Divide 2 020 F by 2 for Moussa, 1 for Awa and 1 for Ibou => {2 020 francs: 1 010 for Moussa, 505 for Awa, 505 for Ibou}
    Moussa owes 15 F => {15 francs}
    Ibou owes 400 F => {400 francs}
    Settle up => {1 775 francs in cash: 1 000 for Moussa (earned 1 010, still owes 5), 500 for Awa (earned 505, is due 5), 275 for Ibou (earned 505, still owes 170)}

**If the limit leaves some of a party's debt unpaid, its cash is never rounded down,** since that would keep back more than the limit. So Ibou's 253 francs become 275, and not 250.

If neither file defines them, the limit is 100% and nothing is rounded. Even then, a slip such as `Today the repayment limit = 50%` or `smallest coin (Kayar) = 50 F` in either file puts that name in doubt for the settlement. The price file raises no other doubts.

The settlement shows an error if a division, a debt, the limit or the coin has one or is in doubt. It also refuses:
- a debtor who is party to no division, as a misspelled one is
- any `owes` or `divide` in your own words that isn't a debt's or a division's, so put story that has those words behind a `#`
- a division whose amount uses a party's pay only within what it subtracts, directly or through definitions
- a division whose amount uses the pay of two parties
- dividing more than a pay
- a limit that isn't from 0% to 100%
- a coin that isn't whole francs above 0

**To divide the rest, give the first part a name, and subtract that.** `proceeds - boat pay` doesn't say whose money it is, so a settlement refuses it. `crew pay - 2% of crew pay` is fine, and comes out of the crew's pay.

    proceeds = 100 000 F
    boat part = 60% of proceeds
    Divide boat part equally among boat => {60 000 francs: 60 000 for boat}
    Divide proceeds - boat part equally among Ibou and Awa => {40 000 francs: 20 000 for Ibou, 20 000 for Awa}
    Settle up => {100 000 francs in cash: 60 000 for boat, 20 000 for Ibou, 20 000 for Awa}

## Setting today's price

To replace a price from the price file, put just its name before the equals sign: `pump price = 1 050 F/L`, or `Today: pump price = 1 050 F/L`. With `Today the pump price = …` or `pump price (Kayar) = …` you might mean that price or another, so the command refuses to guess:

    Today the pump price equals 1 050 francs per liter.
    fuel = 40 L × pump price => {error: line 1 may be setting "pump price": put just that name before its equals sign}

A name from the price file is in doubt when the note doesn't define it, but has it, as whole words, where a line's name stands: before any `=` or `equals`, even after the marker, back to a colon, a full stop, the equals sign before it or the line's start. A line defines one name at most, so `Crew = 8. Today: pump price = …` only raises a doubt. Each line that uses it gets that error, and so does all that depends on those lines. If nothing uses it, nothing changes. No doubt is raised by:
- a line whose own calculation uses that name, as `total ice price = 6 crates × ice price` does. So `fuel = 40 L × pump price => paid. Today: pump price = …` changes no price, and gets no warning. But a division or a debt excuses no equals sign before it, so `pump price (Kayar) = …. Divide …` does raise a doubt
- the first equals sign of a line that defines a longer name, such as `Mbour pump price`, which another line uses
- a `#` remark

A division whose parties can't be found puts the price file's pay names, such as `crew pay`, in doubt too, until it's mended.

**A sentence with no `=` or `equals`, such as "the pump price was 1 050", is story.** It changes no price, and gets no warning. The same goes for `pump price: 1 100 F/L`, and for `pump price (St. Louis) = …` and `pump price at 5:30 = …`, where a full stop or a colon parts the name from its equals sign.

## What's proved, and what's only tested

**The proofs cover the working out. Reading your words, and wording the answers, are only tested.** So each rule below holds for the note as the command has read it. These steps are only tested:
- finding the lines, the markers and the old answers, and telling a calculation, a division or a debt from story
- reading numbers, units, names and lists of shares
- finding a name's definition, with the note's ahead of the price file's, and finding the doubts
- handing each line's own figures to the arithmetic, the division or the settlement, and taking a formula's steps in order
- writing out each answer, with its figures, and the text on the terminal

Proved, for every run that finishes:
- **Your text.** It's kept byte for byte and in order, with answers put in after markers. All that's ever dropped is braces directly after a marker, with what's in them and the blanks before them.
- **Answers.** Each old answer that's found is replaced, and each bare marker that's found is answered. The answer is that line's own value, or else `error: …`.
- **Today's figures.** A line is worked out from the final values of its names. A name stands for its definition's amount, and `crew pay` for the crew's own francs.
- **No value rests on an error.** A line gets no value if it's in a circle, or uses a name that has no value or is in doubt, even by way of other lines or the price file.
- **An error doesn't spread to unrelated lines.** A line only gets one if its own calculation is refused, if it uses a name that's in doubt or isn't defined just once, or if it depends on such a line or on a circle. That a sound calculation or settlement is never refused, and which line an error blames or calls circular, are only tested.
- **Errors are reported.** Each error that's written in the note is reported with its line's number. So is a circle, a clash of units or a doubt on a line with no marker, if that's the error found for it. Nothing else is reported.
- **The exit code.** Once the note is filled, it's 1 if an error is reported, and otherwise 0. It's 2 if reading, printing or saving fails.
- **Arithmetic.** Each sum, difference, product, quotient and `round` is exact, and units multiply and divide as they should. Adding or subtracting is refused as incompatible just when the two units differ.
- **Shares.**
  - They're whole francs, add up to exactly the amount divided, and are each less than a franc from their exact share.
  - The odd francs go to those who lost most by rounding down, and on a tie to the first named.
  - Percentages, and shares that are all below 1, are only accepted if they add up to 100%.
  - Once the shares are accepted, a division succeeds just when its amount is whole francs and fits in 64 bits.
- **Settling.**
  - A settlement only gets a value if each division and debt that it covers has one. The same goes for the limit and the coin, if they're defined, and neither may be in doubt. That it covers all of the note's divisions and debts, and refuses a stray `owes` or `divide`, is only tested.
  - A party earns its shares, less what's divided out of its pay. All earnings add up to what's divided out of nobody's pay. That may differ from the trip's proceeds, since money that you divide twice counts twice.
  - No more than a pay is divided out of it, and no more than 0 if it's a loss. Finding whose pay a division comes out of, and refusing one that only subtracts a pay, are only tested.
  - A debt is accepted just when it's whole francs and not below 0, a coin when it's whole francs above 0, and a limit when it's a percentage from 0% to 100%.
- **Each party's cash.** These hold for each party's own figures. That the answer lists every party with those figures, its total, and what happens if the limit or the coin isn't defined, are only tested.
  - Its cash, plus what it's due, less what it still owes, is exactly its earnings less its debts. Cash, what's due and what's owed are whole francs and never negative, and nobody both owes and is due.
  - No more than the limit goes to repay debts, before rounding or after it. Before rounding, a debt only remains if one more franc would pass the limit.
  - Cash is a multiple of the coin, and less than one coin from the unrounded cash. It's rounded up if a debt remained, and otherwise to the nearest coin, with a half going up.
- **The file.** What's printed, or handed over to be saved, is the named note, filled in from the named price file. Only that note is ever saved, and never with `--print`. Taking those names from the command line is only tested.

Three things that those proofs rest on are checked on every run, which stops before saving if one is false: that the lines are worked out in a sound order, that reducing a fraction leaves no remainder, and that no answer has a brace or a line break in it. That a run never stops in that way is only tested.

Also only tested:
- that an amount such as `200 F / 2` counts as whole francs, and that only very long numbers are refused as too long
- that a bullet or a label before a division or a debt changes nobody's share or cash
- that a second run changes nothing
- that a crash, a power cut or a second run at the same time leaves the old note or the new one

Slow models check the answers to generated notes, with names, doubts, units, quotients, percentages, `round`, shares, divisions, pay names, debts, settlements and coins.

If an editor saves the note in the instant that the command replaces it, that edit is lost. So save first, then run the command, and then reload the note.
