# Reviews

## 2027-01-08, after limits were added
Two bugs were seen, and the second is minor. Nothing panicked, and no value got outside its limits.
Unless a case says otherwise, it starts from the demo's frame as it's first drawn, and its drags and
seeks are strong.

### What was tried
- 42 million accepted random edits, with refused ones between them, on up to 123 measurements. A
  planner that was written for this review agreed on every direction, and on which edits are refused.
- About 600,000 random calls against a new model of values, pins and limits, with many ties, values
  right on a limit, repeated refused drags and pins left by a release. It agreed on every value, pin,
  change and breach.
- 12,000 seeks on the frame whose answer was known to be within its limits. Three were missed, all with
  four goals. Also targets right on a limit, and ranges that are a single point or nearly every float.
- Taking hold of a measurement, and letting go, while another sits right on its limit.
- A seek's time among 200 frames, limits on chains of 100,000, the demo, and README.md's first example
  from another project.

### Bugs
**1. A drag won't spring back to where it began, if that's right on a limit, and leaves a pin.**
- Input: pin the stack at 565, the drop at 70 and the fork at 370, all required. Limit the head angle
  from 72 to 74, drag it to 72, and release. Pin the head tube at the value that it now reads,
  165.0951873284231, medium. Drag the head angle to 73, and release.
- Right answer: the head tube springs back to 165.10 and the head angle to 72, with no new pin. The
  drawing had just those values before the drag, with the same pins and limits. Ends are included, and
  NOTES.md's rule 8 leaves a pin only when springing back has no answer within the limits.
- What it did: the release returned no changes, and left a strong pin on the head angle at 73. The head
  tube stayed at 161.38, which is 3.7 mm from its pin. Unpinning the head angle was then refused: "head
  angle would be 71.99999999999999, below its limit of 72".
- In place of that last drag, just taking hold of the head tube at its present value gets the same
  refusal. Of 165 such cases at round limits, 19 left a pin and 20 refused the hold.
- The ticket says that the ends are included "exactly", so the owner may accept the refusals. Neither
  README.md nor NOTES.md warns of them, or of the pin.

**2. A conflict can leave out one of the relationships that compete.**
- Input: in a new drawing, measure x, a, b and c. Give `relate_all` three required relationships with
  one routine each: A is `x.from(a)`, B is `x.from(b)` and C is `x.from(c)`.
- Right answer: a conflict of A, B and C, since NOTES.md says that "a conflict names all the
  relationships that compete for too few measurements".
- What it did: it named only A and B.

### For the owner to decide
README.md or NOTES.md names each of these gaps, and each could hurt a user.

1. **Should a refusal name what really stops the edit?** Pin the wheelbase at 987, strong, the chainstay
   at 410, weak, and the reach at 385, medium. Drag the front center to 605, and limit the seat angle
   from 72 to 75. Pinning the seat angle at 76, medium, is refused with "no drop fits those values", and
   says nothing of its limit. After a release, the same call names the seat angle, 76 and 75. If it's a
   limit that stops the drag from springing back, a refusal can name that limit instead of the edit's.
2. **Is it all right that limits make a seek miss ordinary frames?**
   - Limit the trail from 50 to 62 and the front center from 580 to 600. Seek a trail of 62 and a front
     center of 580, adjusting the reach from 350 to 420 and the head angle from 68 to 76. It finds no
     answer. Without the limits it finds 373.65 and 72.18. It missed 9 of 136 such seeks.
   - The answer needn't be at a limit. Limit the trail from 55 to 60. Seek a head tube of 181, a top tube
     of 558, a setback of 173 and a front center of 580. Adjust the rake from 35 to 55, the head angle
     from 68 to 76, the drop from 40 to 100 and the seat angle from 70 to 78. It finds no answer. Without
     the limit it finds one whose trail is 57.57.
3. **Should letting go leave a pin because of a limit, without saying so?** This is NOTES.md's open
   question. Pin the fork, rake, wheel radius, drop, chainstay and head angle where they are, required,
   and the head tube at 150, weak. Drag the stack to 600, limit the head tube from 180 to 220, and
   release. That returns no changes, as an ordinary release may. But the stack now has a strong pin,
   and unpinning it is refused.

## 2027-01-08, a second look
This looked where the review above didn't, in the same code. Three bugs were seen, and the last two are
minor. Nothing panicked. As above, cases start from the demo's frame, and drags and seeks are strong.

### What was tried
- 3.5 million random edits of frames with a drop, a rise or neither, against the frame's equations
  written out afresh. They all added up. After each, a copy had a measurement taken hold of and dragged.
- 189,000 moves through random formulas in a built program, with huge and tiny numbers, −0 and long
  bytecode. Each gave the formulas' answers bit for bit, or named the right impossible measurement.
- 437,000 seeks with one goal, random pins and a known answer. None was missed.
- 50,000 cycles and 389,000 conflicts. Each cycle's names joined up, and no refusal named a relationship
  that was weaker than the edit.
- The times of edits in eleven shapes of up to 20,000 measurements, such as grids, trees and tied frames.
- Flat triangles, right angles and negative lengths, and README.md's limit and seek from another project.

### Bugs
**1. A frame with no drop won't spring back to where it began, and a pin is left.** This is like the
first bug above, but it needs no limits, so the ticket's "exactly" doesn't excuse it.
- Input: pin the chainstay at 410.2, required. Drag the drop to 0, and release. Pin the front center at
  600, medium, and then the wheelbase at the 1010.2 that it reads, medium. Drag the drop to 70, and release.
- Right answer: the front center springs back to 600 and the drop to 0, with no new pin. The drawing had
  those values with the same pins, and NOTES.md's rule 8 leaves a pin only when there's no answer.
- What it did: the release returned no changes, and left a strong pin on the drop at 70. The front center
  stayed at 606.02. Unpinning the drop was refused: "no drop fits those values".
- In place of that last drag, just taking hold of the front center at 600 gets the same refusal. Each
  happened for 92 of the 400 chainstays from 390.0 to 429.9.

**2. The demo's frame accepts a negative down tube, and then doesn't add up.**
- Input: pin the down tube at −600, required.
- Right answer: it's refused as impossible, as a chainstay of −410 is. The down tube is a hypotenuse, and
  by NOTES.md's rule 6, each relationship that holds is true of the values.
- What it did: it accepted the pin, and moved the stack to 570.52 and the drop to 75.52. "down tube span"
  holds, and gives 600 for those values, but the down tube reads −600.

**3. A seek's refusal speaks of a drag when there's none.**
- Input: pin the top tube at 550, required. Seek a top tube of 560, adjusting the seat angle from 70 to 78.
- Right answer: a message that the pin is stronger than the seek.
- What it did: the case is rightly `:pinned`, but it reads "top tube is pinned more strongly than it's
  being dragged".

### For the owner to decide
Each of these follows README.md's rules, or is a gap that it names, and each could hurt a user.

1. **Should springing back use the signs from before the drag?** Pin the chainstay at 410, required, and
   the rear center where it is, weak. Drag the drop from 70 to −1, and release. The drop springs to −70,
   and not back to 70, so the head tube ends at 307.77 where it began at 161.38.
2. **Should taking hold and letting go, with no move, change the frame for good?** Pin the reach at 385,
   weak, the drop at 70, strong, and the front center at 600, weak. Drag the down tube to the value that
   it has, and release. The reach's pin comes back and gives way again. That takes the fork from 370 to
   388.24, and the down tube from 608.33 to 616.39. Doing it again gives a fork of 400.14, and then 408.16.
3. **Should a routine be run where its answer is just rounding?** Pin the seat angle at 90, strong, the top
   tube where it then is, strong, and the stack at 565, weak. Taking hold of the reach at its 385 moves the
   stack to 928.32. Any stack fits an upright seat tube, so this is like 0 / 0, which is refused.
4. **Is "quadratic at worst" all right for evenly stepped sizes?** In a new drawing, make each of a row of
   measurements the mean of its two neighbors, with all three routines. Drag the last, and release.
   With 200, each call takes 1 ms, and with 8,000 they take 1 s and 1.5 s. With 100,000 they take 130 s
   and 170 s, though adding the relationships took 0.15 s, and README.md gives 10 to 60 ms for such long
   chains. In a grid of 3,400 means with 100 pins, starting or ending a drag takes up to 0.2 s.
