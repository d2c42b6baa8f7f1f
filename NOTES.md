# Notes

## Open questions about the spec
- **Is the swing of the filtered points also to be judged from the measuring origin?** We judge it only from their own center. The tests of the file's angles, for four different ones and for their swing, aren't repeated, since the filtered points stand for the same readings.

## Rules that must always hold
1. Every point that I measured lies in the zone as it's printed, by its numbers as I wrote them and its true distance from the printed center.
2. No other center gives a thinner zone, apart from rounding in the last printed digit.
3. The contacts are exactly the points that are within my tolerance of a printed circle.
4. A result is called certified only if four contacts, in four different directions, alternate between the outer and inner circles going around the part.
5. If my points cover too little of the circle to fix its center, I get a refusal that says why, and no zone.
6. No line of my file is silently dropped or misread.
7. I never get a zone from fewer than 4 different angles.
8. Every filtered point lies in both zones. So filtering never widens the gap, apart from rounding.
9. Given a limit, a report exits with 0 only if its last zone is certified and within that limit.

With a filter, rule 1 is about the first zone. Rules 2 to 5 hold for the filtered points and their zone as well.

## Other rules
- The tolerance is required and must be above zero, since no default suits every unit. It never changes the zone.
- A tolerance below 3 in the last printed digit may miss true contacts. If the result then isn't certified, the report says so.
- Angles may be negative, repeated, unsorted or beyond 360°.
- A number of up to 15 significant digits is taken as it was written, even an angle of many turns. A longer one that's accepted is rounded to about 16 digits, and an angle, a tolerance or a limit below 1e-307 to fewer.
- Whole turns come off a long angle before it's rounded, so `9724.0626636177286` is placed just where `4.0626636177286` is. The tables still give it with its turns.
- The two limits on numbers, and whether two angles are the same, go by every digit that was written, before any rounding. So `10000.00000000000000000001` is a bad angle, and `0.1` and `0.10000000000000000001` are different angles.
- A radius of zero or less is told that it must be above zero, and not of the limit of 1e-300.
- A wild reading is measured like any other, and a report that has a zone doesn't point it out. The time that it can cost, as README.md gives it, is acceptable.
- One bad line stops the run, and the message gives its number.
- Lines end with LF or CR LF. A line with any other break in the middle of its text, even in a comment, is a bad line: a lone carriage return, a form feed, a vertical tab, U+0085, U+2028 or U+2029.
- A heading is two fields that begin with "angle" and "radius", in that order and in either case, before the first reading. It's a bad line if it has a digit, or if its first field has some other word and doesn't say "deg". So `Angle (deg)` and `Angles in °` pass, and `angle (gon)` doesn't. The rest of the radius's field isn't looked at.
- The limit on the swing is 5, and well spread points aren't refused for an unsteady center. With `0 25`, `90 25`, `180 25`, `270 25` and `360 25.002`, adding 0.000001 at 90° rather than at 270° moves the center by 0.002, and both are certified.
- A point that touches both circles may help to certify, as either kind of contact but only once. So a tolerance as wide as the gap makes certifying easy.
- Two contacts in one direction don't alternate, and nor do two whose directions are so close that rounding could have parted them (a few trillionths of a degree, on a round part). So when repeated readings at one angle make up the whole gap, a true minimum zone can be reported as not certified, mostly where the gap is below a millionth of the radius.
- Contacts are listed in the file's order. One that touches both circles is in both lists.
- The certificate names its four contacts counterclockwise, starting with an outer one.
- If several centers tie for the thinnest zone, just one is reported, by choice one that can be certified.
- If a straight band, or a ring with a very distant center, holds the points more tightly than any ring near them, they're refused.
- `--filter N` takes a whole number from 5 to 5000. Each filtered point keeps its direction from the first zone's printed center. Its distance is the mean of all the points' distances, weighted by exp(-(π × N × D / 360)² / ln 2) for a direction that's D degrees away. Repeats count, and nothing is filled in.
- A file is too sparse to filter if some reading has no different angle within 60/N degrees, going by every digit that was written, less whole turns. Exactly 60/N is near enough. The other refusals of the file come first.
- That refusal names the first such line. It rounds the spacing down to 6 decimal places, so that the spacing it asks for is always enough.
- A refusal of the filtered points says that they were filtered. The range of radii that it gives is the file's.
- `--limit L` judges the last gap that's printed, which is within the limit if it's at most L plus 4 in its last digit. A part that's over exits with 5, certified or not, unless the output is lost.
- That last digit is the 12th significant digit of the largest radius, even where a radius of 1e12 or more has zeros printed after it.
