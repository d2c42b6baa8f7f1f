# Reviews
Each review describes the commit that it names. The four bugs below have since been dealt with, and the owner has answered the questions.

## 2027-01-06, at f5cb482
Two bugs, both small. I found no wrong zone, contact or verdict for a file that's really in degrees.

### What I tried
- 20,000 generated files, checked in 50-digit arithmetic: arcs, repeats, wild readings, far centers and units from 1e-290 to 1e100, with filters, limits at their edge and every `--decimals`. Up to 9 points, I tried every candidate center.
- 4,000 clustered files with filters up to 5000, spaced at 60/N or just off it.
- 40,000 gauge files with repeated angles, with and without `--decimals 4`. Ten showed bug 2.
- Odd headings, numbers and options, UTF-16, a file twice, a file cut short, a report piped back in, and a full disk.
- Twelve shapes of 200,000 points, each under 3 s, and a million points, which took 11 s at most.

### Bug 1: a heading with another unit of angle can pass, and the angles are read as degrees
With `-t 0.0003 --limit 0.003`:

```text
angle (гон),radius
0,25.02
100,25
200,24.98
300,25
50,25.0141
```

- **Right:** exit 2 for line 1, as `angle (gon),radius` gets. README.md says that a heading with another unit of angle is refused, and NOTES.md says so of any other word without "deg".
- **Seen:** a certified gap of 0.0042844335, `over the limit` and exit 5, with no warning. The same part in degrees (0, 90, 180, 270 and 45) has a gap of 0.0000362732, and exits with 0.
- `angle (рад)`, `angle (弧度)`, `Angle (′)`, `angle (millidegrees)`, `angle_mdeg` and `angle (deg.min)` pass too. NOTES.md lets the last three through, since they say "deg", but README.md doesn't.

### Bug 2: `--decimals` can lose the certificate at the tolerance that README.md advises
With `-t 0.0003 --decimals 4`, on a part whose first angle is measured again at the end:

```text
0 150.0030
45 150.0029
90 150.0021
135 150.0033
180 150.0018
225 150.0021
270 150.0033
315 150.0034
360 149.9990
```

- **Right:** certified, with exit 0, as it is without `--decimals`. README.md advises this tolerance, and said that any over 3 in the last place still certifies a well spread part. The open question in NOTES.md is only about finer ones. A certificate exists at 4 places: around (-0.0014, -0.0001) the zone is as thin, and lines 8, 9, 1 and 5 alternate.
- **Seen:** the center (-0.0014, 0.0000), the same four contacts, `not certified` and exit 1, with no hint that the option cost it. The swing is 1.09. `-t 0.0005` does the same, and `-t 0.001` certifies.

### For the owner to decide
These aren't counted as bugs, but each could hurt a user.
- **A file that's cut off in its last number can pass a bad part.** `0 25`, `60 25.001`, `120 25`, `180 25.001`, `240 25` and `300 25.0091` are over a limit of 0.003. Cut to `300 25.00`, they're within it, and exit with 0. Should a last line with no line end get a warning?
- **Three places on a part can still pass it.** `0 25`, `120 25.02`, `240 24.98` and `0.001 25` are certified with a gap of 0.0000004, as README.md warns. Readings at 0°, 1°, 120°, 121°, 240° and 241° are also dense enough for `--filter 50`, and exit with 0.
- **A slipped decimal point can cost minutes.** I took 36,000 even angles with the radius 25 + 0.01 cos(angle − 1 radian), to 4 places, and made one radius ten times too large. That took 8.5 minutes. With noise of 0.0005 added, it took under a second.
- **The ticket's own gauge, at `-t 0.0001 --decimals 4`, usually loses the certificate.** Of 500 ordinary parts with 12 readings, 344 went from exit 0 to exit 1. That's the open question in NOTES.md.
- **A sheet can seem to contradict its verdict.** `0 25`, `90 25.003`, `180 25` and `270 25.003` print a gap of 0.0032 at 4 places, and then `within the limit of 0.003`. The verdict is right, and the report doesn't say why.

## 2027-01-06, second review, at df4c247
Two more bugs, both small. I found no wrong gap or refusal, and no panic. The code hasn't changed since the review above, so its bugs are still open.

### What I tried
- 20,000 files of up to 60 points, with each gap and each refusal checked by trying every candidate center and straight band. They had many ties, two turns, wild readings, or arcs near the swing's limit. I also reversed, shuffled, turned, mirrored and rescaled each one.
- 8,000 filtered files, forward and reversed. No exit code changed, and no filtered gap moved by over 0.0000002.
- 50,000 nearly perfect parts with repeated angles, forward and reversed. In 14 the exit code changed, as in bug 2.
- 3,300 timed runs of up to 36,000 points, with and without a filter: flats, keyways, splines, knurls, spirals, stepped shafts, dropouts and a gauge's overflow values. None took 6 s. Five million points took 4 s and 520 MB.
- One wild reading among up to a million, with five kinds of noise.
- Links, odd file names, a slow pipe, closed input and output, and empty, repeated or misspelled options.

### Bug 1: one slipped decimal point can cost many minutes, even with ordinary noise
With `-t 0.0003`, on a well centered part whose gauge reads to 0.0001 and wanders by ±0.0002:

```python
import random
random.seed(1); n = 1000000
for i in range(n):
    print(f'{360*i/n:.5f} {250 if i == n//3 else 25 + random.randint(-2, 2)/1e4:.4f}')
```

- **Right:** an answer in about half a minute, which README.md gives for a million points "with ordinary noise". NOTES.md accepts the time only as README.md gives it. The slow case in the review above had no noise.
- **Seen:** 18.6 minutes with no output, and then a refusal that names the wild line. With `n = 360000` it took 4.4 minutes. Without that line, each takes about a second.
- On a million points, even noise of ±0.0005 took 2 minutes, and bell-shaped noise 11 to 15 s.

### Bug 2: the order of the lines can decide whether a part is certified
With `-t 0.00001`, on a large part whose reading creeps up by one count:

```sh
for a in $(seq 0 20 360); do [ $a -lt 40 ] && echo $a 300 || echo $a 300.0001; done
```

- **Right:** certified, with exit 0. NOTES.md says that of centers that tie, one that can be certified is chosen. Around (-0.000048445, -0.000017633) the printed gap is the same, and the contacts at 340° (outer), 0° (inner), 40° (outer) and 200° (inner) alternate. NOTES.md excuses contacts whose directions are too close, but these are at least 20° apart.
- **Seen:** the center (0, 0), a gap of 0.000100002, `not certified` and exit 1. The same lines through `tac` get that other center, a certificate and exit 0. `-t 0.0001` gives the same two exit codes.

### For the owner to decide
These aren't counted as bugs, but each could hurt a user.
- **An accepted arc can pass a part that's three times over its limit.** I took the radius 25 + 0.005 cos(2 × (angle − 55°)), to 4 places, at every 10°. All 36 lines have a gap of 0.0098, which is over a limit of 0.003. The first 12, as from a run that stopped early, have 0.0004, and exit with 0. The only hint is a swing of 4.73. Should a report say how much of the circle wasn't measured, as a refusal does?
- **A dial's deviations are taken for radii, even under the heading `angle, radius deviation`.** `0 0.053`, `90 0.027`, `180 0.013` and `270 0.027` have a gap of 0.0006, and pass a limit of 0.003. With the part's radius of 25 added, the gap is 0.0060. NOTES.md says that the rest of that field isn't looked at, and README.md doesn't warn that whole radii are needed.
- **A second `--limit` silently replaces the first.** examples/shaft.txt exits with 0 under `--limit 0.003 --limit 0.03`. The report does name the limit that was used.
- **`Angle (deg)` passes as a heading only before a comma.** With a tab before `Radius (mm)`, as pasted from a spreadsheet, it exits with 2, and is told `expected an angle and a radius, separated by spaces or one comma`.
