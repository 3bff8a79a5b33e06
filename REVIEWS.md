# Reviews

## 2027-01-08, after limits were added
Two bugs were seen, and the second is minor. Nothing panicked, and no value got outside its limits.
Unless a case says otherwise, it starts from the demo's frame as it's first drawn, and its drags and
seeks are strong.

### What was tried
- 42 million accepted random edits, with refused ones between them, on up to 123 measurements. A
  planner that was written for this review agreed on every direction, and on which edits are refused.
- About 600,000 random calls against a new model of values, pins and limits, with many ties, values
  right on a limit, repeated refused drags and pins left by a release. It agreed on every value, pin,
  change and breach.
- 12,000 seeks on the frame whose answer was known to be within its limits. Three were missed, all with
  four goals. Also targets right on a limit, and ranges that are a single point or nearly every float.
- Taking hold of a measurement, and letting go, while another sits right on its limit.
- A seek's time among 200 frames, limits on chains of 100,000, the demo, and README.md's first example
  from another project.

### Bugs
**1. A drag won't spring back to where it began, if that's right on a limit, and leaves a pin.**
- Input: pin the stack at 565, the drop at 70 and the fork at 370, all required. Limit the head angle
  from 72 to 74, drag it to 72, and release. Pin the head tube at the value that it now reads,
  165.0951873284231, medium. Drag the head angle to 73, and release.
- Right answer: the head tube springs back to 165.10 and the head angle to 72, with no new pin. The
  drawing had just those values before the drag, with the same pins and limits. Ends are included, and
  NOTES.md's rule 8 leaves a pin only when springing back has no answer within the limits.
- What it did: the release returned no changes, and left a strong pin on the head angle at 73. The head
  tube stayed at 161.38, which is 3.7 mm from its pin. Unpinning the head angle was then refused: "head
  angle would be 71.99999999999999, below its limit of 72".
- In place of that last drag, just taking hold of the head tube at its present value gets the same
  refusal. Of 165 such cases at round limits, 19 left a pin and 20 refused the hold.
- The ticket says that the ends are included "exactly", so the owner may accept the refusals. Neither
  README.md nor NOTES.md warns of them, or of the pin.

**2. A conflict can leave out one of the relationships that compete.**
- Input: in a new drawing, measure x, a, b and c. Give `relate_all` three required relationships with
  one routine each: A is `x.from(a)`, B is `x.from(b)` and C is `x.from(c)`.
- Right answer: a conflict of A, B and C, since NOTES.md says that "a conflict names all the
  relationships that compete for too few measurements".
- What it did: it named only A and B.

### For the owner to decide
README.md or NOTES.md names each of these gaps, and each could hurt a user.

1. **Should a refusal name what really stops the edit?** Pin the wheelbase at 987, strong, the chainstay
   at 410, weak, and the reach at 385, medium. Drag the front center to 605, and limit the seat angle
   from 72 to 75. Pinning the seat angle at 76, medium, is refused with "no drop fits those values", and
   says nothing of its limit. After a release, the same call names the seat angle, 76 and 75. If it's a
   limit that stops the drag from springing back, a refusal can name that limit instead of the edit's.
2. **Is it all right that limits make a seek miss ordinary frames?**
   - Limit the trail from 50 to 62 and the front center from 580 to 600. Seek a trail of 62 and a front
     center of 580, adjusting the reach from 350 to 420 and the head angle from 68 to 76. It finds no
     answer. Without the limits it finds 373.65 and 72.18. It missed 9 of 136 such seeks.
   - The answer needn't be at a limit. Limit the trail from 55 to 60. Seek a head tube of 181, a top tube
     of 558, a setback of 173 and a front center of 580. Adjust the rake from 35 to 55, the head angle
     from 68 to 76, the drop from 40 to 100 and the seat angle from 70 to 78. It finds no answer. Without
     the limit it finds one whose trail is 57.57.
3. **Should letting go leave a pin because of a limit, without saying so?** This is NOTES.md's open
   question. Pin the fork, rake, wheel radius, drop, chainstay and head angle where they are, required,
   and the head tube at 150, weak. Drag the stack to 600, limit the head tube from 180 to 220, and
   release. That returns no changes, as an ordinary release may. But the stack now has a strong pin,
   and unpinning it is refused.
