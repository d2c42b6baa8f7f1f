# Notes

## Open questions about the spec
- **How little coverage is too little?** The spec leaves it to the builder. We refuse when a measuring error could pass for a shift of the center more than 5 times as large, which rules out a single arc of under about 106°. Does that suit the parts that are inspected?
- **May a point that touches both circles help to certify?** We say yes, as either kind of contact but only once. Otherwise a perfect part could never be certified. So a tolerance as wide as the gap makes certifying easy.
- **Do an outer and an inner contact in exactly the same direction alternate?** We say no, and nor do two whose directions are so close that rounding could have parted them (a few trillionths of a degree, on a round part). So when repeated readings at one angle make up the whole gap, a true minimum zone can, rarely, be reported as not certified.

## Rules that must always hold
1. Every point that I measured lies in the zone as it's printed, by its true distance from the printed center.
2. No other center gives a thinner zone, apart from rounding in the last printed digit.
3. The contacts are exactly the points that are within my tolerance of a printed circle.
4. A result is called certified only if four contacts, in four different directions, alternate between the outer and inner circles going around the part.
5. If my points cover too little of the circle to fix its center, I get a refusal that says why, and no zone.
6. No line of my file is silently dropped or misread.

## Other rules
- The tolerance is required and must be above zero, since no default suits every unit. It never changes the zone.
- A tolerance below 3 in the last printed digit may miss true contacts. If the result then isn't certified, the report says so.
- A radius must be above zero. Angles may be negative, repeated, unsorted or beyond 360°.
- A number of up to 15 significant digits is taken as it was written, even an angle of many turns. A longer one is rounded to about 16 digits, and one below 1e-307 to fewer.
- One bad line stops the run, and the message gives its number.
- Lines end with LF or CR LF. A line with any other break in the middle of its text, even in a comment, is a bad line: a lone carriage return, a form feed, a vertical tab, U+0085, U+2028 or U+2029.
- A heading is two fields that begin with "angle" and "radius", in that order and in either case, before the first reading.
- Contacts are listed in the file's order. One that touches both circles is in both lists.
- The certificate names its four contacts counterclockwise, starting with an outer one.
- If several centers tie for the thinnest zone, just one is reported.
- If a straight band, or a ring with a very distant center, holds the points more tightly than any ring near them, they're refused.
