# Notes

## Open questions about the spec
- **Should a center between two tied ones be used to get a certificate?** We use only centers with two points on each circle, since any other's zone is wider, if by far less than the last digit. So `0 500.0001`, with 500 at every 45° from 45° to 360°, is certified at `-t 0.00003` and not at `-t 0.00002`, in any order. The center midway between its two best ones would be certified at both.

## Rules that must always hold
1. Every point that I measured lies in the zone as it's printed, by its numbers as I wrote them and its true distance from the printed center.
2. No other center gives a thinner zone, apart from rounding in the last printed digit.
3. The contacts are exactly the points that are within my tolerance of a printed circle.
4. A result is called certified only if four contacts, in four different directions, alternate between the outer and inner circles going around the part.
5. If my points cover too little of the circle to fix its center, I get a refusal that says why, and no zone.
6. No line of my file is silently dropped or misread.
7. I never get a zone from fewer than 4 different angles.
8. Every filtered point lies in both zones. So filtering never widens the gap, apart from rounding.
9. Given a limit, a report exits with 0 only if its last zone is certified and within that limit, going by the gap with all of its digits.
10. `--decimals` never changes whether a part is within its limit or over it.
11. A report with an unmeasured stretch of over 100.0 degrees always says so.
12. The order of my readings never changes whether the unfiltered zone is certified.

With a filter, rule 1 is about the first zone. Rules 2 to 5 and 11 hold for the filtered points and their zone as well. With `--decimals`, rules 1 to 4 and 8 hold for the shortened numbers.

## Other rules
- The tolerance is required and must be above zero, since no default suits every unit. It never changes the zone.
- A tolerance below 3 in the last printed digit may miss true contacts. If the result then isn't certified, the report says so.
- Angles may be negative, repeated, unsorted or beyond 360°.
- A number of up to 15 significant digits is taken as it was written, even an angle of many turns. A longer one that's accepted is rounded to about 16 digits, and an angle, a tolerance or a limit below 1e-307 to fewer.
- Whole turns come off a long angle before it's rounded, so `9724.0626636177286` is placed just where `4.0626636177286` is. The tables still give it with its turns.
- The two limits on numbers, and whether two angles are the same, go by every digit that was written, before any rounding. So `10000.00000000000000000001` is a bad angle, and `0.1` and `0.10000000000000000001` are different angles.
- A radius of zero or less is told that it must be above zero, and not of the limit of 1e-300.
- A wild reading is measured like any other, and a report that has a zone doesn't point it out. Up to a million readings with one wild one take half a minute at most, with noise or without.
- One bad line stops the run, and the message gives its number.
- Lines end with LF or CR LF. A line with any other break in the middle of its text, even in a comment, is a bad line: a lone carriage return, a form feed, a vertical tab, U+0085, U+2028 or U+2029.
- A heading is two fields that begin with "angle" and "radius", in that order and in either case, before the first reading. So `(angle),radius` is a bad line. The rest of the radius's field is looked at only for digits. A `°` or `º` must be in UTF-8.
- The limit on the swing is 5, and well spread points aren't refused for an unsteady center. With `0 25`, `90 25`, `180 25`, `270 25` and `360 25.002`, adding 0.000001 at 90° rather than at 270° moves the center by 0.002, and both are certified.
- A point that touches both circles may help to certify, as either kind of contact but only once. So a tolerance as wide as the gap makes certifying easy.
- Two contacts in one direction don't alternate, and nor do two whose directions are so close that rounding could have parted them (a few trillionths of a degree, on a round part). So when repeated readings at one angle make up the whole gap, a true minimum zone can be reported as not certified, mostly where the gap is below a millionth of the radius.
- Contacts are listed in the file's order. One that touches both circles is in both lists.
- The certificate names its four contacts counterclockwise, starting with an outer one.
- If several centers tie for the thinnest zone, just one is reported, and it's the same one in any order of the readings. Of those with two points on each circle, it's by choice the one that can be certified at the finest tolerance, down to 3 in the last digit. Once the search's working set is full, it only prefers one whose own four points alternate.
- If a straight band, or a ring with a very distant center, holds the points more tightly than any ring near them, they're refused.
- `--filter N` takes a whole number from 5 to 5000. Each filtered point keeps its direction from the first zone's center, as it's printed without `--decimals`. Its distance is the mean of all the points' distances, weighted by exp(-(π × N × D / 360)² / ln 2) for a direction that's D degrees away. Repeats count, and nothing is filled in.
- A file is too sparse to filter if some reading has no different angle within 60/N degrees, going by every digit that was written, less whole turns. Exactly 60/N is near enough. The other refusals of the file come first.
- That refusal names the first such line. It rounds the spacing down to 6 decimal places, so that the spacing it asks for is always enough.
- The swing of the filtered points is judged only from their own center. The tests of the file's angles, for four different ones and for their swing, aren't repeated.
- A refusal of the filtered points says that they were filtered. The range of radii that it gives is the file's.
- `--limit L` judges the last gap, as it's printed without `--decimals`, which is within the limit if it's at most L plus 4 in its last digit. A part that's over exits with 5, certified or not, unless the output is lost.
- That last digit is the 12th significant digit of the largest radius, even where a radius of 1e12 or more has zeros printed after it.
- `--decimals D` takes a whole number from 0 to 12. It gives the center, the radii, the gap and the tables' distances to exactly D places, in both reports, unless they'd have D or fewer anyway. Zeros at the end are kept, there's no point if D is 0, and zero has no minus sign. The gap is the printed outer radius less the printed inner one.
- It shortens no other number, and changes no filtered point, swing or refusal.
- The shortened center is the full one rounded to the nearest, with a half going away from zero. The circles are drawn again around it, and rounded away from the points, even from one that would lie just on them. So radii of 25 and 25.002 give 24.9999 and 25.0021 at 4 places, and a part that's far smaller than the last place gets radii of 0 and 1 in that place.
- The contacts, their distances and the certificate are those of the shortened zone, and that certificate decides between exit codes 0 and 1. So the option may cost a certificate, which must be true of the sheet as it's printed.
- With a filter, the first shortened zone is drawn around the filtered points too, for rule 8. Rarely, that moves one of its circles out by 1 in the last place.
