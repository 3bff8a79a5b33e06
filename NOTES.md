# Notes

## Open questions about the spec
- What should letting go do if springing back would break a limit? An edit that breaks one is refused,
  but letting go always ends the drag (rule 8). It's taken as having no answer, so nothing moves and the
  dragged measurement is left pinned. Any other edit that ends such a drag may leave that pin too.

## What must always hold
1. No plan writes a measurement twice, or reads it before it's been updated.
2. A weaker pin always gives way before a stronger one, and no pin gives way needlessly.
3. An edit is refused when the required relationships can't be ordered without a cycle, and never
   for a cycle or a conflict that some choice of directions avoids.
4. A refused edit leaves every value, pin, limit and relationship as it was, and changes no later answer.
5. A drag returns all the other measurements that changed, once each, and no more.
6. After every edit the drawing adds up: each relationship that holds is true of the values, each
   pin that holds has its value, and every value is a finite number.
7. Solving for a short side of a `right_triangle`, or by any routine that keeps its sign, never turns
   the measurement from negative to positive, or the other way.
8. Letting go always ends the drag, and a pin that wasn't asked for is left only when springing back
   has no answer that's finite and within the limits.
9. After an accepted seek, every goal is within 0.000001 of its target, and every adjusted measurement
   is in its range, held there by a pin.
10. The values that a seek only tried leave no trace, and the same calls always give the same answer.
11. A seek keeps the present values if they're in range and would meet the goals. With one goal, it
    succeeds if the goal passes its target between two of the range's ends and the present value, with
    no jump or impossible value on the way, unless no number is precise enough. It always ends. A goal
    passes its target if it's above it at one value and below it at the other.
12. No measurement is ever outside its limits. Their ends are included, exactly.
13. Setting or removing limits moves nothing and doesn't end a drag, and counts from the next call.

## Other rules
- A pin that isn't required gives way to a cycle. A weaker pin may hold meanwhile, even one inside
  the cycle, so long as dropping weaker things couldn't have saved the stronger one.
- Directions are chosen without looking at values, so no pin gives way because the numbers are
  impossible or break a limit. 0 / 0 is impossible too, so a `product` whose total is pinned at 0 refuses
  a factor of 0.
- A pin that gave way keeps its value, and comes back when it can.
- A routine counts as reading all of its relationship's other measurements, even one that its own
  formula leaves out.
- A routine that keeps its sign ignores its formula's own sign, and gives 0 rather than −0.
- Dragging the same measurement at another strength is a new drag, which takes its signs afresh.
- Relationships that say the same thing twice are refused if both are required, even when their
  numbers agree.
- An edit runs only the relationships that it disturbs. One that's just turned around isn't run, so
  it can't move a value by rounding or by taking the other root.
- So an adjusted measurement that a seek leaves at its present value disturbs nothing either. During a
  drag, the present values are those of its last accepted move.
- A value that a seek tries is impossible if any measurement would have no finite answer or be outside
  its limits, even one that no goal depends on.
- A measurement that's added after a seek moves before that seek's goals do.
- A seek with several faults gets the first of these: no goals, more than four, unequal counts, a
  measurement named twice, a number that isn't finite, a backward range, a stronger pin. For each, the
  goals are looked at before the adjusted measurements.
- If a seek's pins aren't required and can't all hold, the cycle or conflict is that of the newest one
  that can't hold along with those that are newer.
- Even `unpin` and `unrelate` are refused if what comes back has no finite answer or breaks a limit.
  That includes unpinning a pin that a drag left.
- An edit that ends a drag, and is refused both with and without a pin left, gets the refusal of its try
  without one. That's so even if just one of the two is for a limit.
- Setting limits with neither end removes them. A limit of 0 allows −0.
- A conflict names all the relationships that compete for too few measurements, and no others.
- A drawing's relationships have different names. Its measurements needn't.
