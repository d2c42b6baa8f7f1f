# roundness

This command tells you how round a machined part is. You give it the part's radius at many angles, measured from a point that need only be near its center. It finds the *minimum zone*: the two circles with a shared center that hold every point between them, and are as close together as possible. The *gap* between those circles is how far the part is from round.

## Measuring a part
Write a file with an angle in degrees and a radius on each line, separated by spaces or a comma. The radii may be in any unit, which the tolerance and the results share. Then build the program and run it, as here on examples/shaft.txt:

    stet build
    tmp/main examples/shaft.txt --tolerance 0.0001

```text
center x       0.0395108663
center y      -0.0246281778
outer radius  12.5035133889
inner radius  12.4970351339
gap            0.0064782550

12 points, with a swing of 1.04 (at most 5 is accepted)
certified by lines 3 (outer), 9 (inner), 11 (outer) and 13 (inner)

2 outer contacts
line  angle  radius       distance
   3      0  12.543  12.5035133888
  11    240  12.505  12.5035133887

2 inner contacts
line  angle   radius       distance
   9    180  12.4575  12.4970351340
  13    300  12.5381  12.4970351340
```

- The **center** is given from the point that you measured from, with x toward 0° and y toward 90°.
- A **contact** is a point that's within your tolerance of a printed circle. Its `distance` is from the printed center.
- The result is **certified** if a separate check finds four contacts that alternate between the outer and inner circles, going around the part. That pattern is the mark of a minimum zone.
- The **swing** is how many times its own size a measuring error could move the center. If it's above 5, your angles cover too little of the circle, and the command refuses them.

Three options help you to judge a part against its drawing, alone or together. `--limit 0.003` says whether the gap is within 0.003. `--filter 50` adds a second report, with dirt and roughness smoothed out at 50 undulations per revolution. `--decimals 4` prints just 4 decimal places.

| Exit code | Meaning |
|-|-|
| 0 | The result is certified, and the part is within any limit. |
| 1 | The zone is printed, but isn't certified. |
| 2 | The command line or the file is wrong. |
| 3 | The readings are refused, with the reason. They have fewer than 4 different angles, are too poorly spread, or are too sparse to filter. |
| 4 | The report couldn't be written. |
| 5 | The part is over the limit, whether or not it's certified. |

## What to watch for
- **Radii must be whole radii, and not a dial's deviations.** Deviations are taken for radii, whatever the heading says, and can pass a bad part. Add the part's radius to each one first.
- **A file that's cut off inside its last number goes unnoticed.** `25.0091` cut to `25.00` is read as 25, and can pass a bad part.
- **A zone says nothing of what wasn't measured.** The report warns of a stretch of over 100 degrees with no reading, but the exit code doesn't change. Four angles such as 0, 0.001, 120 and 240 are accepted, though they say hardly more than three would.
- **No reading is ever left out.** A mistyped radius widens the gap, and can cause a refusal even if the angles are well spread.
- **With `--decimals`, use a tolerance of at least 3 in the last place,** such as 0.0003 for 4 places. A finer one can miss true contacts and lose the certificate.
- **The last of a repeated option counts.** `--limit 0.003 --limit 0.03` judges by 0.03.
- **A heading with spaces inside a field needs a comma.** `Angle (deg),Radius (mm)` passes, but with a tab for its comma it exits with 2.

## What's proved and what's tested
It's proved that the zone holds your points, and that its contacts, certificate and verdict are true of it. That it's the *thinnest* zone is only tested, even when it's certified.

The proofs are about your points once they're rounded to a grid, whose *ticks* are 1,000 times finer than the last digit of a full report. They're about the numbers that are worked out, and not their text. None rules out a crash, or a search that doesn't end.

### Proved
- **The readings are exactly the file's numbers,** rounded to about 16 digits, in order and with the right line numbers. No digit is skipped unless it's in a comment. A valid reading, comment or blank is never called a bad line, though that's only tested for an angle that rounds to ±10,000 or a radius that rounds to 1e-300.
- **Every zone is true of its points,** whether or not it's filtered or shortened. It has a point for each reading and holds them all, by their true distances. Each circle is within 1.1 in the last place of a point that it has to hold, and printing the zone rounds nothing.
- **The contacts** are exactly the points that are within the tolerance of a circle.
- **A certificate's four contacts** lie in four different directions and alternate between the circles, and still would if each were moved by 3 ticks in x and y. Their order is checked on every run, and it's that check which is proved.
- **There's no zone from poorly spread readings.** It takes 4 different angles, and a swing of at most 5, both for the file's angles and as seen from each zone's center before any shortening. A refusal happens only for its stated reason, and prints no zone.
- **A filter** adds a second zone and leaves the first as it was. That the filtered points lie in the first zone too is checked on every run.
- **The verdict** is "within" exactly when the last zone's gap, with all of its digits, is at most the limit plus 4 in the last of them.
- **Shortening** never changes the verdict, the points or the swing, and rounds the center to the nearest. A zone is marked as having lost its certificate exactly when it has.
- **The command** uses all of your readings and options. Once the command line is accepted, exit code 0 means that the report was written, its last zone is certified, and the part is within any limit. A written report exits with 5 exactly when the part is over the limit.

### Only tested
- **The search.** Tests check that no other center gives a thinner zone, beyond about 4 in the last digit, and that it gives up only if the best center is very far away. They compare it with trying every candidate center on up to 10 points, and with a downhill search on up to 400. They also check that a certificate is found when there's a clear one, and that the order of the lines doesn't change the unfiltered zone.
- **The grid.** A point is within 3 ticks of a 30-digit calculation, and the zone leaves it 100. Putting the tolerance and the last place on the grid is only tested too, and so is a shortened zone whose last place is over 1,000 times the part's radius.
- **The measures behind a refusal or a warning.** The swing, the widest stretch, whether two angles are the same and whether readings are too sparse are each compared with a slow, plain calculation.
- **The filtered points.** They're compared with weighing every pair by the formula. Tests also check that filtering never widens the gap by more than 4 in the last digit, and that shortening widens it by less than 3.5 in the last place.
- **The text.** Reports are read back and checked against generated files, with and without each option, and one zone is checked against a million points.
- **The rest of the command.** That covers opening your file, the unit that a heading names, the refusal of overlong angles, the messages, and exit codes 1, 2 and 4.

## The fine print

### The file
Give `-` as the file to read standard input. Blank lines, `#` comments and a heading such as `angle,radius` are skipped.

A heading can't have a digit, and must mean degrees. Leave spaces, tabs and the characters `()[]_-/.` out of its first field. What's left, in either case, must be `angle` or `angles`, then perhaps `in`, then perhaps one of `deg`, `degs`, `degree`, `degrees`, `°` or `º`. So `Angles in [°]` passes, and `angle (gon)` and `angle_mdeg` exit with 2. A heading's `°` or `º` must be in UTF-8.

A number of over 15 significant digits is rounded to about 16, after any whole turns are taken off an angle. Such an angle is a bad line if it's above 10,000 or below -10,000, and so is any radius below 1e-300. Zeros before the first other digit, or after the last one, don't count.

Angles that differ by whole turns, such as 0.1, 360.1 and -359.9, are the same angle. Any other two differ, going by all the digits that you wrote. Four different ones are needed, since some circle passes through any three points. Every repeat still counts as a point.

### The report
Lengths are printed to the 12th significant digit of the largest radius. Both circles are rounded away from the points, so even a perfect part shows a gap of 2 in the last digit.

If the widest stretch between neighboring points is over 100.0 degrees, to the nearest tenth, a line under the swing's says so. The stretch is seen from the same center as the swing, so a filtered report has its own.

```text
warning: a stretch of 249.9 degrees wasn't measured, so the whole part may be less round
```

### `--limit L`
The output ends with `within the limit of L` or `over the limit of L`. Since circles are rounded outward, a part is within the limit if the last gap is at most L plus 4 in its last digit. So 0.0020000002 is within 0.002. That's the gap as it's printed without `--decimals`, so one of 0.00326, shown as 0.0033, is within a limit of 0.00328.

### `--filter N`
N is a whole number from 5 to 5000. Seen from the first zone's printed center, each point keeps its direction, and moves to the weighted mean of all the points' distances. A point that's D degrees away has the weight `exp(-(π × N × D / 360)² / ln 2)`, which halves a wave that comes N times in a turn. Nothing is filled in, so an arc or a part with a keyway can be filtered.

The usual report is followed by `filtered at N undulations per revolution` and a report on the filtered points. Its tables give each reading as it is in the file, with the filtered point's distance from the new center. Only the second certificate decides between exit codes 0 and 1.

The file is refused if some reading has no different angle within 60/N degrees of its own, going by all the digits that you wrote. The filtered points can be refused for their spread like any others. Then neither zone is printed.

### `--decimals D`
D is a whole number from 0 to 12. The center, both radii, the gap and the tables' distances get exactly D places in both reports, unless they'd have D or fewer anyway. No other number is shortened, and the filtered points and any refusal stay the same.

The shortened report is true as it's printed. The center is rounded to the nearest, and the circles are drawn again around it and rounded away from the points. With a filter, the first zone is drawn around the filtered points too. The gap is the outer radius less the inner one, and can be about 3.4 in the last place wider than the full gap.

The contacts and the certificate are those of the shortened circles, so this option can turn exit code 0 into 1. Repeated angles can cause that even at the advised tolerance. The report then adds `This zone is certified without --decimals.`

## Methods
**The search** uses true distances and covers the whole plane, so it can't stop at a center that's only locally best. It solves a small working set of points completely, by trying each center that's equally far from two outer points and from two inner ones. If that ring holds all the points, it's the answer. Otherwise the nearest and farthest points join the set, and it tries again. A million points from a round part take a second or two.

One wild reading can make rings all around the part nearly tie. So if the working set passes 500 points, the search takes all the points at once. It finds each pair that could share the outer circle, and walks along the centers that are equally far from both. A million points have then taken up to 13 seconds. Either way, the order of the lines changes neither the unfiltered zone nor whether it's certified.

**The certificate** comes from a check that sees only the points, the printed zone and the tolerance, and uses exact arithmetic. Two contacts count as one direction if rounding to the grid could have parted them.

**The swing** is 2 divided by the narrowest width of the measured directions, drawn as points on a circle of radius 1. A full circle has a swing of 1, a half 2, a third 4 and a quarter 6.8. So a single arc of 106° or less is refused, and so are two small clusters on opposite sides. The test is applied to the angles in the file, and again to the directions from the center that was found, whose swing is the one in the report. It judges the directions alone, as if the part were perfect. On a real part the center can move further, mostly where an outer and an inner contact lie close together.

**The filter** is a fast Gauss transform, which sums a short series for each narrow sector of the circle, and leaves out only weights below 1e-27. A million points take 5 to 10 seconds at any N.
