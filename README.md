# roundness

Measures a part's roundness by its minimum zone: the two circles with a shared center that hold every measured point between them, and are as close together as possible.

    stet build
    tmp/main examples/shaft.txt --tolerance 0.0001

```text
center x       0.0395108663
center y      -0.0246281778
outer radius  12.5035133889
inner radius  12.4970351339
gap            0.0064782550

12 points, with a swing of 1.04 (at most 5 is accepted)
certified by lines 3 (outer), 9 (inner), 11 (outer) and 13 (inner)

2 outer contacts
line  angle  radius       distance
   3      0  12.543  12.5035133888
  11    240  12.505  12.5035133887

2 inner contacts
line  angle   radius       distance
   9    180  12.4575  12.4970351340
  13    300  12.5381  12.4970351340
```

Each line of the file (`-` for standard input) has an angle in degrees and a radius, separated by spaces or a comma. Blank lines, `#` comments and a heading such as `angle,radius` are skipped. The radii may be in any unit, which the tolerance and the results share.

A heading can't have a digit, and must mean degrees. Leave spaces, tabs and the characters `()[]_-/.` out of its first field. What's left, in either case, must be `angle` or `angles`, then perhaps `in`, then perhaps one of `deg`, `degs`, `degree`, `degrees`, `°` or `º`. So `Angles in [°]` passes, and `angle (gon)` and `angle_mdeg` exit with 2.

A number of over 15 significant digits is rounded to about 16, after any whole turns are taken off an angle. Two kinds of number can't be held well enough, and make a bad line: an angle above 10,000 or below -10,000 that has more than 15 significant digits, and a radius below 1e-300. Zeros before the first other digit, or after the last one, don't count.

The center is given from the measuring origin, with x toward 0° and y toward 90°. A contact is a point that's within the tolerance of a printed circle, and its `distance` is from the printed center. Lengths are printed to the 12th significant digit of the largest radius, unless you ask for fewer places. Both circles are rounded away from the points, so even a perfect part shows a gap of 2 in the last digit.

A zone says nothing of what wasn't measured. If the widest stretch between neighboring points is over 100.0 degrees, to the nearest tenth, a line under the swing's says so:

```text
warning: a stretch of 249.9 degrees wasn't measured, so the whole part may be less round
```

The stretch is seen from the same center as the swing, so a filtered report has its own, and `--decimals` doesn't affect it. The warning doesn't change the exit code.

| Exit code | Meaning |
|-|-|
| 0 | Certified: four contacts alternate between the outer and inner circles, going around the center |
| 1 | The zone is printed, but there are no four such contacts |
| 2 | The command line or the file is wrong |
| 3 | Refused, with the reason: there are fewer than 4 different angles, the points are too poorly spread, or they're too sparse to filter |
| 4 | The report couldn't be written |
| 5 | The part is over the limit, whether or not it's certified |

## What to watch for
- **Radii must be whole radii, and not a dial's deviations.** Deviations are taken for radii, whatever the heading says, and can pass a bad part. Add the part's radius to each one first.
- **A file that's cut off inside its last number goes unnoticed.** `25.0091` cut to `25.00` is read as 25, and can pass a bad part.
- **The last of a repeated option counts.** `--limit 0.003 --limit 0.03` judges by 0.03.
- **A heading with spaces inside a field needs a comma.** `Angle (deg),Radius (mm)` passes, but with a tab for its comma it exits with 2.

## Judging a part against its drawing
For "round within 0.003, filtered at 50 undulations per revolution", add `--filter 50 --limit 0.003`. Each option also works alone.

**`--filter N`**, for a whole number from 5 to 5000, smooths out dirt and roughness. Seen from the first zone's printed center, each point keeps its direction, and moves to the weighted mean of all the points' distances. A point that's D degrees away has the weight `exp(-(π × N × D / 360)² / ln 2)`, which halves a wave that comes N times in a turn. Every repeat counts, and nothing is filled in, so an arc or a part with a keyway can be filtered.

The usual report is followed by `filtered at N undulations per revolution` and a report on the filtered points. Its tables give each reading's line, angle and radius from the file, and the filtered point's distance from the new center. Only the second certificate decides between exit codes 0 and 1. The file is refused if some reading has no different angle within 60/N degrees of its own, and the filtered points can be refused for their spread like any others. No refusal prints either zone.

**`--limit L`** ends the output with `within the limit of L` or `over the limit of L`. Since circles are rounded outward, a part is within the limit if the last gap that's printed is at most L plus 4 in its last digit. So 0.0020000002 is within 0.002.

## Fewer decimal places
**`--decimals D`**, for a whole number from 0 to 12, gives the center, both radii, the gap and the tables' distances to exactly D places, in both reports. If they'd have D or fewer anyway, nothing changes. The angles and radii from your file, the swing and the limit aren't shortened, and the filtered points and any refusal stay the same.

    tmp/main examples/shaft.txt --tolerance 0.0003 --decimals 4

```text
center x       0.0395
center y      -0.0246
outer radius  12.5036
inner radius  12.4970
gap            0.0066
...
```

The shortened report is true as it's printed. The center is rounded to the nearest, and the circles are drawn again around it and rounded away from the points. With a filter, the first zone is drawn around the filtered points too. The gap is the outer radius less the inner one, and can be up to about 3.4 in the last place wider than the full gap.

The contacts and the certificate are those of the shortened circles, so **use a tolerance of at least 3 in the last place**, such as 0.0003 for 4 places. A finer one can miss true contacts, and the result may then be not certified, with exit code 1. Repeated angles can cause that even at the advised tolerance. Whenever a zone is certified in full and not once it's shortened, its report adds `This zone is certified without --decimals.`

A limit is still judged on the gap as it's printed without this option. So a gap of 0.00326, shown as 0.0033, is over a limit of 0.003 and within a limit of 0.00328.

## Methods
**The search** uses true distances, and covers the whole plane, so it can't stop at a center that's only locally best. It solves a small working set of points completely, by trying each center that's equally far from two outer points and from two inner ones. No ring around all the points can be thinner than that one, so if it holds them all, it's the answer. Otherwise the nearest and farthest points join the set, and it tries again. A million points from a round part take a second or two.

One wild reading, such as a slipped decimal point, can make rings all around the part nearly tie. So if the working set passes 500 points, the search takes all the points at once. It finds each pair that could share the outer circle, and walks along the centers that are equally far from both, stopping wherever the nearest point changes. With one wild reading, 36,000 points took under a second and a million up to 13 s, with noise or without.

Ties go by where the points are, so the order of the lines changes neither the unfiltered zone nor whether it's certified.

**The certificate** comes from a separate check, which sees only the points, the printed zone and the tolerance, and uses exact arithmetic. Two contacts count as one direction if rounding to the grid could have parted them.

**Four different angles** are needed, since some circle passes through any three points. Angles that differ by whole turns, such as 0.1, 360.1 and -359.9, are the same angle. Any other two differ, however close they are, going by all the digits that you wrote. So this rule has a limit: 0, 120, 240 and 0.001 pass it, though they say hardly more of the part's form than three angles would. Once there are four, every repeat counts as a point.

**Coverage** is measured by the *swing*: how far the center could move, as a multiple of a radial measuring error, with that error hiding the move. It's 2 divided by the narrowest width of the measured directions, drawn as points on a circle of radius 1. A full circle has a swing of 1, a half 2, a third 4 and a quarter 6.8. Anything above 5 is refused, such as a single arc of 106° or less, or two small clusters on opposite sides. The test is applied to the angles in the file, and again to the directions from the center that was found, whose swing is the one in the report. The swing judges the directions alone, as if the part were perfect. On a real part the center can move further, mostly where an outer and an inner contact lie close together.

A mistyped radius can cause a refusal even if the angles are well spread, by drawing the best center far away or making a straight band fit best. So those two refusals give the smallest and the largest radius, each with the first line that has it. No reading is ever left out.

**The filter** is a fast Gauss transform. It sums a short series for each narrow sector of the circle, so its time doesn't depend on how many points each mean takes in. A million points take 5 to 10 seconds at any N. It leaves out only weights below 1e-27. Directions are worked out to 17 or 18 digits, since a high N magnifies their rounding. The spacing that the filter needs is checked exactly, by all the digits that you wrote.

## What's proved and what's tested
It's proved that the zone holds your points, and that its contacts, certificate and verdict are true of it. That it's the *thinnest* zone is only tested, even when it's certified.

All of the proofs share these limits:
- The readings are first rounded to a grid, whose *ticks* are 1,000 times finer than the last digit that's printed without `--decimals`. The proofs are about the points on that grid. Putting the readings, the tolerance and the last place on it is only tested.
- They're about the numbers that are worked out. Writing those as text is only tested.
- None rules out a crash, or a search that doesn't end.

### Proved
**The file.** If it's accepted, each line is a reading, a heading, a comment or a blank, and has no stray line break inside it. No digit is skipped unless it's in a comment. The readings are exactly the file's numbers, rounded to about 16 digits, in order and with the right line numbers. No radius is below 1e-300. A valid reading, comment or blank is never called a bad line, though that's only tested for an angle that rounds to ±10,000 or a radius that rounds to 1e-300. Nothing is proved about the unit that a heading names.

**The result,** before any shortening. Whenever there is one:
- It has one point for each reading, and uses your tolerance.
- Every point lies in the zone, by its true distance from the center.
- The center is the one that the search found, and each circle is within 1.1 in the last digit of some point. The center and the radii need no more rounding to be printed.
- Each circle's contacts are exactly the points that are within the tolerance of it.
- A certificate's four contacts lie in four different directions, and alternate between the circles going around the center. They still would if each were moved by 3 ticks in x and y. Their order is checked on every run, and it's that check which is proved.
- The readings have at least 4 different angles, and the swing that was worked out is at most 5, both for the file's angles and as seen from the center.

**The filtered result** is there exactly when you gave a filter, and leaves the first result as it was. It has one point for each reading, on the same grid and with the same tolerance. All that's said above of the zone, the contacts, the certificate and the swing from the center holds for those points too. That each of them also lies in the first zone is checked on every run. Working out the points is only tested.

**The verdict** is there exactly when you gave a limit. It's "within" exactly when the last zone's gap, with all of its digits, is at most the limit plus 4 in the last of them.

**Shortening** with `--decimals` never changes the verdict, and changes nothing unless you asked for fewer places than there are. Otherwise each zone keeps its points and its swing, and:
- Its center is the full one, rounded to the nearest in the last place. The center and the radii need no more rounding to be printed.
- It holds every one of its points, and the first zone holds the filtered points too. Each circle is within 1.1 in the last place of one of those points.
- Its contacts are exactly its points that are within the tolerance of a circle, and any certificate is true of it, as above.

Shortening can cost a result its certificate, and so turn exit code 0 into 1. A zone is marked as having lost its certificate exactly when it has. If the last place is over 1,000 times the part's radius, the shortened zone is only tested.

**A refusal** happens only for its stated reason: fewer than 4 different angles, a swing that isn't at most 5, no center found near the part or, with a filter, a reading with no other angle near it. Measuring each of those is only tested. Too few angles is reported before any other reason, with their count. The file's own refusals come before the filter's. A refusal exits with 3, and no zone is printed.

**The command** evaluates all the readings that it read, with the tolerance, filter, limit and decimal places that you gave, and writes no report but that one's. Once the command line is accepted, exit code 0 means that the report was written, its last zone is certified, and the part is within any limit. A report that's written exits with 5 exactly when the part is over the limit.

### Only tested
- **That no other center gives a thinner zone,** beyond about 4 in the last digit, and that the search finds no center only when the best one is off the grid. On up to 10 points, it's compared with trying every candidate center, in integers of any size. It's also compared with a downhill search, on up to 400 points with wild readings among them, and with planted answers on up to about 100.
- **That the grid is true to the readings.** A point is within 3 ticks of a 30-digit calculation, in x and y, however long its numbers are, and the zone leaves it 100. A tolerance reaches exactly as far as it should, in any unit.
- **That an angle that's too long is refused,** and that the limits on an angle and a radius go by the digits as they were written.
- **Whether two angles are the same.** It's compared with whole numbers of any size, on angles of up to 400 decimal places.
- **Working out the filtered points,** which is compared with weighing every pair by the formula, and on one hard case with a 40-digit calculation, and **that filtering never widens the gap** by more than 4 in the last digit.
- **That shortening widens a gap by less than 3.5 in the last place,** and that a tolerance of over 3 in that place still certifies a well spread part. That can fail when repeated readings at one angle make up the gap.
- **Finding a reading that has no other angle near it.** It's compared with trying every pair, in whole numbers of any size.
- **Working out the swing.** It's compared with trying every direction, and so is the choice between a zone and a refusal. Small errors are added to a perfect part's readings, to see that the center stays put.
- **The warning of an unmeasured stretch.** It's compared with trying every pair of points, with and without a filter, in full and shortened.
- **That a certificate is found whenever there is one** whose directions are clearly apart, and that of tied rings with two points on each circle, the search picks one that has it.
- **That the order of the lines** changes neither the unfiltered zone nor whether it's certified.
- **The report's text,** and the wording of the messages, including the range of the radii in a refusal. The printed zone, contacts and certificate are read back and checked against generated files, with and without a filter, in full and shortened, and the first zone against a million points too.
- **The rest of the command:** that it opens the file that you named, takes a heading only before the readings and only for degrees, and gives the other exit codes, such as 1 for a last zone that isn't certified and 2 for a wrong command line.
