# Notes

## Open questions about the spec
None.

## Rules that must always hold
1. My own words and figures never change. Only the answers after the markers do, and a second run changes nothing.
2. Shares are whole francs and add up exactly to the amount divided, and nobody is a franc or more from their exact share.
3. Amounts in different units are never added or subtracted. I see an error instead.
4. A circular definition gives an error, and never a number.
5. No answer is stale. Each is worked out from today's figures, and a line or a settlement that depends on an error shows an error.
6. If the command is cut off, I have the old note or the new one, and never a part.
7. No answer or settlement rests on a name that's in doubt, whichever equals sign raised the doubt, and even by way of another formula in the price file. Nor does a settlement go without a limit or a coin that a line of either file puts in doubt.
8. A bullet or a label before a division or a debt changes nobody's share or cash.
9. Each party's cash, plus what it's due, less what it still owes, is exactly its earnings less its debts. All earnings add up to what's divided out of nobody's pay.
10. Cash and debts are whole francs, and never negative. Each party's cash is a multiple of the smallest coin, and less than one coin from its unrounded cash. No more than the limit is kept back, even by that rounding.
11. No settlement takes money out of a pay that a division only subtracts.

## Other rules
Lines
- Only plain spaces and tabs may stand between a marker and its answer. With anything else there, even a no-break space, the old answer is the clerk's text, and is never updated. So is a figure that's typed after an arrow.
- An arrow with the clerk's words after it is story, unless it already has an answer, or follows a definition, a division, a debt, `settle up`, or a calculation that can be read, joins two or more amounts and uses only defined names. A list of shares isn't such a calculation. So `Kayar - Dakar => by truck` is story. After an arrow, `#12` counts as words.
- Such an arrow, with words after it and no old answer, is always story in a `#` remark. It's story too after a date: figures joined by `/` or `-`, with no space even inside a figure, after any bullet and before any full stop. So `5-6 => at sea` is story, and `100 000/4 => each` isn't.
- A bare marker or an old answer in a remark is the line's marker, even if story arrows come before it there. If the line has nothing but a remark, after any bullet, each one gets `error: this line is a remark: remove its marker`.
- A `#` that follows a bullet begins its line. `#12` may stand in a label or in story, but `ice = 9 000 F #12` can't be read.
- A dash or a star, and then a space, at the start of a line is a bullet and not a minus sign. That dash is `-`, or any from U+2010 to U+2015. Digits, a `)` or a full stop, and a space there are a bullet too. A tab or a no-break space counts as a space. A line has only one bullet, so `-` or `–` after it is a minus sign. The other dashes in that range can't be read in a calculation.
- Invisible characters, such as soft hyphens and direction marks, are kept in the note, and are passed over in reading a calculation.
- A second marker on a line gets an error.
- A division only counts if its line has a marker and defines nothing. Its `divide` begins the line, after any bullet, or directly follows a colon or a full stop before the marker. The first such `divide` counts, even if what follows it can't be read. No other calculation can follow story, but for a debt or `settle up`.
- That story may have arrows, as in `Kayar => Dakar: divide …`. But an arrow after what reads as a calculation takes up its line even if its names turn out not to be defined, so `Kayar - Dakar => by truck. Divide …` pays nobody.
- A debt or `settle up` stands where a division may, and is all that's between the last colon or full stop and the marker. A division comes first. So in `Ibou owes 500 F. Divide … =>` and `Ibou owes 500 F. Awa owes 200 F =>`, Ibou's sentence is a label, and a settlement refuses its `owes`. With a marker of its own, a debt or `settle up` takes up its line.
- A name, `owes` and anything more before an arrow is a debt, and gets an error if the rest can't be read, even with words after the arrow.
- A line like `Today: divide proceeds = 900 F by agreed shares =>`, whose equals sign follows such a `divide` and whose definition can't be read, is a broken division.
- A line without a marker is never written to. Its mistake is listed on the terminal and gives exit code 1, unless the line may be story: it can't be read, uses an unknown name or repeats a name. Lines that use it show the error either way. If it only depends on an error, even one in the price file, it isn't listed.

Names
- A name is all that stands before the first `=` or `equals`, back to a colon, a full stop or the line's start. A line defines one name at most.
- Case and a leading "the" don't matter, but accents do. A hyphen between letters is part of a name, and not a minus sign.
- A name can't begin with a number, or hold `equals`, `plus`, `minus`, `times`, `x`, `divided` or `multiplied`. After a name, `of`, `at` and `per` are more of that name, so use signs there.
- A name may hold `for`, `and` and `owes`, so `hands for crew and 1 for boat` and `Ibou owes - 500 F` each read two ways. Such a line is a list of shares or a debt, unless all its names that hold `for`, or `owes`, are defined.
- A name that's defined twice in one file is an error wherever it's used. That includes the pay of a party to two divisions.
- The note's definition hides the price file's, even if it can't be read, and the price file's own formulas use it too.
- In a division, the first `equally among`, or `by` that isn't part of `divided by` or `multiplied by`, ends the amount, so a name such as `fuel paid by Awa` can't be used there.
- A mistake in the price file only shows on the lines that use it, or on a settlement whose limit or coin it puts in doubt. If that file can't be read, the note is left as it is.

Doubts
- A name from the price file is in doubt when the note doesn't define it, but has it, as whole words, where a line's name stands: before any `=` or `equals`, even after the marker, back to a colon, a full stop, the equals sign before it or the line's start. So `pump price (Kayar) = …` and `Crew = 8. Today: pump price = …` raise a doubt. If nothing uses that name, nothing changes.
- The `=` of an arrow isn't an equals sign, and the place of a name runs back over an arrow. So `The pump price rose => we rowed` raises no doubt, and `Kayar => Dakar: pump price = …`, which defines nothing, does. `fuel = 10 L × Mbour pump price => paid, balance = 0` puts `pump price` in doubt, and with a full stop after `paid` it doesn't.
- A line whose own calculation uses a name raises no doubt about it, as with `total ice price = 6 crates × ice price`. A calculation only uses the names that are written in it, and none if it can't be read. What follows a later equals sign is no calculation, so `Crew = 8. Today: pump price = pump price + 10 F/L` raises a doubt.
- A division's or a debt's use of a name only excuses the equals signs after its marker, so `pump price (Kayar) = …. Divide …` raises a doubt. `settle up` excuses none on its line.
- The first equals sign of a line that defines a longer name, such as `Mbour pump price`, raises no doubt if another line uses that name. That line may be in the price file, and story doesn't count. `settle up` counts as a line that uses `repayment limit` and `smallest coin`.
- A `#` remark raises no doubt.
- If neither file defines the limit or the coin, the same lines, in either file, put it in doubt, but only for `settle up`. Any other line that uses it is told that it isn't defined. The price file raises no other doubts.
- While a division in the note can't be read, or its shares can't be found or are in doubt, it may be meant to pay anyone. So each name that ends in `pay`, and that only the price file defines, is in doubt. Its error gives the first such division's mistake.
- A doubt's error names the first line that raises it. It says `put that on a line of its own` if only a later sign on that line does. A settlement names the note's line ahead of the price file's, even if one is about the limit and the other about the coin.
- A line that uses a name in doubt shows that before any other mistake, for the first such name, spelled as on that line. It's listed on the terminal even if it has no marker.

Amounts
- A figure with exactly three digits after its comma or full stop, such as `1,500` or `1 500.000`, is an error and never a guess, since French and English writers read it differently. One that begins with 0, such as `0,125`, is read as decimals.
- Crates never turn into kilograms unless a line multiplies them by a weight per crate, since that depends on the fish.
- An answer shows at most two decimals, and says "about" if that hides some. Other lines use the exact value.
- `round(…)` gives the nearest whole number, and takes a half away from zero.
- A line's value is a plain number, a percentage, one unit, or one unit per another. Anything else, such as crates times francs per kg, is an error.
- Two plain numbers in figures, joined by a `/` with no space beside it, can't be read if `%`, `percent`, `thousand`, `million` or a unit follows. As with any calculation that can't be read, `1/2% of sales => paid` is story. With a space beside it the `/` divides, so `1 / 2%` is 50.
- A percentage can only be added to another, so `200 + 10%` is an error.
- One word after a unit and `of` only describes it, as in `12 crates of sardinella`. After a rate, such as `F per kg`, `of` multiplies.
- `/ crate` after an amount is a unit. `/ crates` and `/ crate weight` divide by a name.
- Shares that needn't add up to 100% are proportions. A share may be 0, but not negative.
- A loss is divided too, by the same shares, as negative amounts.
- An amount to divide that isn't whole francs is an error. The clerk decides, by writing `round(…)`.
- Results of more than about 1,200 digits, and about 200 brackets inside each other, are errors, so that no note can exhaust the memory or the stack.

Settling
- A division comes wholly out of a pay that its amount names outside what it subtracts, whatever else is in the amount. A pay that only its shares use doesn't count.
- What follows a minus is subtracted, even under a second minus, as in `a - (b - boat pay)`. So is a whole product with a minus sign on one factor, as in `-50% of boat pay`. Only the written signs count, so a name whose value is below 0 subtracts nothing.
- `crew pay - boat pay` is refused for subtracting a pay. An amount is only refused as the pay of two parties if both stand outside what it subtracts, and then that error comes first.
- A pay is followed through the definitions of both files. A division in the price file is in no settlement, but is followed as the definition of its pay names.
- What's divided out of one pay is added up, losses included, before it's compared with that pay. The error spells the party as its division does.
- A debtor with no share is refused even if the debt is 0. A share of 0 is a share.
- Francs that are due to a party repay no debt, so they don't count as kept back.
- A stray `divide` or `owes` is that whole word, even in a name or after a division's marker. The error names the first line that has either.
