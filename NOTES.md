# Notes

## Open questions about the spec
- **What is the marker?** The spec names none. It's `=>`, and the answer goes in braces after it, so that it can be told from anything that the clerk typed there.
- **Who gets the odd franc?** Those who lost most by rounding down, and on a tie whoever is named first. The cooperative may have its own custom.
- **Is a loss divided too?** Yes, by the same shares, as negative amounts.
- **What if the amount to divide isn't whole francs?** It's an error, since whole shares couldn't add up to it. The clerk decides, by writing `round(…)`.
- **How heavy is a crate?** That depends on the fish, so crates never turn into kilograms unless a line multiplies them by a weight per crate.
- **Is 1,500 or 1.500 a thousand and a half, or one and a half?** French and English writers disagree, so it's an error and never a guess.

## Rules that must always hold
1. My own words and figures never change. Only the answers after the markers do.
2. Shares are whole francs and add up exactly to the amount divided, and nobody is a franc or more from their exact share.
3. Amounts in different units are never added or subtracted. I see an error instead.
4. A circular definition gives an error, and never a number.
5. No answer is stale. Each is worked out from today's figures, and a line that depends on an error shows an error.
6. If the command is cut off, I have the old note or the new one, and never a part.
