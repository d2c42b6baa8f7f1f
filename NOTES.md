# Notes

## Rules that must always hold
1. Every point that I measured lies in the zone as it's printed, by its numbers as I wrote them and its true distance from the printed center.
2. No other center gives a thinner zone, apart from rounding in the last printed digit.
3. The contacts are exactly the points that are within my tolerance of a printed circle.
4. A result is called certified only if four contacts, in four different directions, alternate between the outer and inner circles going around the part.
5. If I measured fewer than 4 different angles, or too little of the circle to fix its center, I get a refusal that says why, and no zone.
6. No line of my file is silently dropped or misread.
7. Every filtered point lies in both zones. So filtering never widens the gap, apart from rounding.
8. A limit is judged on the last zone's gap with all of its digits, whatever `--decimals` says. Given one, a report exits with 0 only if that zone is within it and is certified.
9. A report with an unmeasured stretch of over 100.0 degrees always says so.
10. The order of my readings never changes whether the unfiltered zone is certified.

With a filter, rule 1 is about the first zone. Rules 2 to 5 and 9 hold for the filtered points and their zone as well. With `--decimals`, rules 1 to 4 and 7 hold for the shortened numbers.

## Other rules
These are the ones that neither SPEC.md nor README.md gives.

### The file
- Angles may be negative, repeated, unsorted or beyond 360°.
- One bad line stops the run, and the message gives its number.
- Lines end with LF or CR LF, and a byte-order mark at the start is skipped. A line with any other break in the middle of its text, even in a comment, is a bad line: a lone carriage return, a form feed, a vertical tab, U+0085, U+2028 or U+2029.
- A heading is two fields that begin with "angle" and "radius", in that order and in either case, before the first reading. So `(angle),radius` is a bad line. The rest of the radius's field is looked at only for digits.
- A number of up to 15 significant digits is taken as it was written, even an angle of many turns. An angle, a tolerance or a limit below 1e-307 keeps fewer digits.
- The limits on an angle and a radius go by every digit that was written, so `10000.00000000000000000001` is a bad angle. A radius of zero or less is told that it must be above zero, and not of the limit of 1e-300.

### The report
- The tolerance is required and must be above zero, since no default suits every unit. It never changes the zone.
- If a result isn't certified and the tolerance is below 3 in the last printed digit, the report says that it's too fine.
- Contacts are listed in the file's order, and their angles keep their whole turns. The certificate names its four counterclockwise, starting with an outer one.
- A point that touches both circles is in both lists. It may help to certify, as either kind of contact but only once. So a tolerance as wide as the gap makes certifying easy.
- Two contacts count as one direction if they're within a few trillionths of a degree, on a round part. So when repeated readings at one angle make up the whole gap, a true minimum zone can be reported as not certified, mostly where the gap is below a millionth of the radius.
- If several centers tie for the thinnest zone, just one is reported. Of those with two points on each circle, it's by choice the one that can be certified at the finest tolerance, down to 3 in the last digit. Once the search's working set is full, it only prefers one whose own four points alternate.
- A center between two tied ones isn't used, even if it could be certified, since its zone is wider, if by far less than the last digit. So `0 500.0001`, with 500 at every 45° from 45° to 360°, is certified at `-t 0.00003` and not at `-t 0.00002`.
- Up to a million readings with one wild one take half a minute at most, with noise or without.

### Refusals
- Too few angles is reported before any other reason, with their count. The file's own refusals come before the filter's.
- If a straight band, or a ring with a very distant center, holds the points more tightly than any ring near them, they're refused.
- That refusal, and one for the swing from the best center, give the smallest and the largest radius, each with the first line that has it. A report that has a zone doesn't point out a wild reading.

### The options
- For `--filter N`, a different angle that's exactly 60/N degrees away is near enough. A refusal names the first line that has none. It rounds the spacing down to 6 decimal places, so that the spacing it asks for is always enough.
- The swing of the filtered points is judged only from their own center, and their angles aren't counted again. A refusal of them says that they were filtered, and any range of radii that it gives is the file's.
- The last digit that `--limit` allows for is the 12th significant digit of the largest radius, even where a radius of 1e12 or more has zeros printed after it.
- Lost output exits with 4, even if the part is over the limit.
- With `--decimals D`, zeros at the end are kept, there's no point if D is 0, and zero has no minus sign. A half in the center goes away from zero.
- A shortened circle is rounded away even from a point that would lie just on it. So radii of 25 and 25.002 give 24.9999 and 25.0021 at 4 places, and a part that's far smaller than the last place gets radii of 0 and 1 in that place.
