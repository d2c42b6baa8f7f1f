# roundness

Measures a part's roundness by its minimum zone: the two circles with a shared center that hold every measured point between them, and are as close together as possible.

    stet build
    tmp/main examples/shaft.txt --tolerance 0.0001

```text
center x       0.0395108663
center y      -0.0246281778
outer radius  12.5035133889
inner radius  12.4970351339
gap            0.0064782550

12 points, with a swing of 1.04 (at most 5 is accepted)
certified by lines 3 (outer), 9 (inner), 11 (outer) and 13 (inner)

2 outer contacts
line  angle  radius       distance
   3      0  12.543  12.5035133888
  11    240  12.505  12.5035133887

2 inner contacts
line  angle   radius       distance
   9    180  12.4575  12.4970351340
  13    300  12.5381  12.4970351340
```

Each line of the file (`-` for standard input) has an angle in degrees and a radius, separated by spaces or a comma. Blank lines, `#` comments and a heading such as `angle,radius` are skipped. The radii may be in any unit, which the tolerance and the results share.

The center is given from the measuring origin, with x toward 0° and y toward 90°. A contact is a point that's within the tolerance of a printed circle, and its `distance` is from the printed center. Lengths are printed to the 12th significant digit of the largest radius. Both circles are rounded away from the points, so even a perfect part shows a gap of 2 in the last digit.

| Exit code | Meaning |
|-|-|
| 0 | Certified: four contacts alternate between the outer and inner circles, going around the center |
| 1 | The zone is printed, but there are no four such contacts |
| 2 | The command line or the file is wrong |
| 3 | Refused, with the reason: there are fewer than 4 points, or they're too poorly spread |
| 4 | The report couldn't be written |

## Methods
**The search** uses true distances, and covers the whole plane, so it can't stop at a center that's only locally best. It solves a small working set of points completely, by trying each center that's equally far from two outer points and from two inner ones. No ring around all the points can be thinner than that one, so if it holds them all, it's the answer. Otherwise the nearest and farthest points join the set, and it tries again. A million points from a round part take a second or two.

**The certificate** comes from a separate check, which sees only the points, the printed zone and the tolerance, and uses exact arithmetic.

**Coverage** is measured by the *swing*: how far the center could move, as a multiple of a radial measuring error, with that error hiding the move. It's 2 divided by the narrowest width of the measured directions, drawn as points on a circle of radius 1. A full circle has a swing of 1, a half 2, a third 4 and a quarter 6.8. Anything above 5 is refused, such as a single arc of 106° or less, or two small clusters on opposite sides. The test is applied to the angles in the file, and again to the directions from the center that was found, whose swing is the one in the report.

## What's proved and what's tested
The points are first rounded to a grid that's 1,000 times finer than the last printed digit. For the points on that grid, it's proved that whenever there's a result:
- Every point lies in the zone, by its true distance from the center.
- Each circle's contacts are exactly the points that are within the tolerance of it.
- A certificate's four contacts lie in four different directions, and alternate between the circles going around the center.

The rest is only tested:
- That no other center gives a thinner zone, beyond about 4 in the last digit. The search is compared with planted answers and with an independent downhill search.
- That a certificate is found whenever there is one.
- The swing, which is compared with trying every direction, and the refusals.
- Reading the file, rounding to the grid, and printing. The printed zone is checked against the original readings, on generated parts and on a million points.
