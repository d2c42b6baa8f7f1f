# Notes

## Open questions about the spec
- **May a report change, so that rule 4 also holds for a long angle of several turns?** Rounding an angle of over 15 digits can part it from its own repeat by a trillionth of a degree, which is more than the certificate allows for. Contacts at `1.0332692733385` and `9721.0332692733385` have passed for two directions in this way, though they count as one angle. The zone still holds every point. We leave it, since long numbers are to be rounded as before and accepted files are to keep their reports. The cure is to take whole turns off before rounding, which could change a last digit in other reports, or to lower the limit of 10,000 to 360.

## Rules that must always hold
1. Every point that I measured lies in the zone as it's printed, by its numbers as I wrote them and its true distance from the printed center.
2. No other center gives a thinner zone, apart from rounding in the last printed digit.
3. The contacts are exactly the points that are within my tolerance of a printed circle.
4. A result is called certified only if four contacts, in four different directions, alternate between the outer and inner circles going around the part.
5. If my points cover too little of the circle to fix its center, I get a refusal that says why, and no zone.
6. No line of my file is silently dropped or misread.
7. I never get a zone from fewer than 4 different angles.

## Other rules
- The tolerance is required and must be above zero, since no default suits every unit. It never changes the zone.
- A tolerance below 3 in the last printed digit may miss true contacts. If the result then isn't certified, the report says so.
- Angles may be negative, repeated, unsorted or beyond 360°.
- A number of up to 15 significant digits is taken as it was written, even an angle of many turns. A longer one that's accepted is rounded to about 16 digits, and an angle or a tolerance below 1e-307 to fewer.
- The two limits on numbers, and whether two angles are the same, go by every digit that was written, before any rounding. So `10000.00000000000000000001` is a bad angle, and `0.1` and `0.10000000000000000001` are different angles.
- A radius of zero or less is told that it must be above zero, and not of the limit of 1e-300.
- A wild reading is measured like any other, and a report that has a zone doesn't point it out. The time that it can cost, as README.md gives it, is acceptable.
- One bad line stops the run, and the message gives its number.
- Lines end with LF or CR LF. A line with any other break in the middle of its text, even in a comment, is a bad line: a lone carriage return, a form feed, a vertical tab, U+0085, U+2028 or U+2029.
- A heading is two fields that begin with "angle" and "radius", in that order and in either case, before the first reading. It's a bad line if it has a digit, or if its first field has some other word and doesn't say "deg". So `Angle (deg)` and `Angles in °` pass, and `angle (gon)` doesn't. The rest of the radius's field isn't looked at.
- The limit on the swing is 5, and well spread points aren't refused for an unsteady center. With `0 25`, `90 25`, `180 25`, `270 25` and `360 25.002`, adding 0.000001 at 90° rather than at 270° moves the center by 0.002, and both are certified.
- A point that touches both circles may help to certify, as either kind of contact but only once. So a tolerance as wide as the gap makes certifying easy.
- Two contacts in one direction don't alternate, and nor do two whose directions are so close that rounding could have parted them (a few trillionths of a degree, on a round part). So when repeated readings at one angle make up the whole gap, a true minimum zone can be reported as not certified, mostly where the gap is below a millionth of the radius.
- Contacts are listed in the file's order. One that touches both circles is in both lists.
- The certificate names its four contacts counterclockwise, starting with an outer one.
- If several centers tie for the thinnest zone, just one is reported, by choice one that can be certified.
- If a straight band, or a ring with a very distant center, holds the points more tightly than any ring near them, they're refused.
