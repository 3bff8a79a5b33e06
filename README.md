# eitherway
Formulas that run either way. Say how a drawing's measurements are related, with one small routine
for each measurement that a relationship can solve for. Then pin what you know. The planner picks a
direction for each relationship and links the routines into straight-line bytecode, which a drag
replays.

Add it to a project with `stet add PATH/TO/THIS/FOLDER shop/eitherway`.

```stet
import shop/eitherway { Drawing, Relationship, Term }
import shop/eitherway/common { sum }

fn main() {
  var drawing = Drawing.new()
  stack = drawing.measure("stack", 565.0)
  seat_angle = drawing.measure("seat angle", 73.5)
  reach = drawing.measure("reach", 385.0)
  setback = drawing.measure("setback", 0.0)
  top_tube = drawing.measure("top tube", 0.0)

  slope = seat_angle.to_radians().tan()
  _ = drawing.relate(Relationship("lean", [
    stack.from(setback.times(slope)),
    setback.from(stack.over(slope)),
    seat_angle.from(stack.atan2(setback).to_degrees()),
  ]))

  _ = drawing.relate(Relationship("span", sum(top_tube, reach, setback)))

  // Start from the rider.
  _ = drawing.pin(reach, 392.0, :medium)
  _ = drawing.pin(seat_angle, 73.5, :weak)
  Console.print("top tube {drawing.value(top_tube).to_fixed(1)}")  // top tube 559.4

  // The tube is already cut, so the weakest pin gives way.
  _ = drawing.pin(top_tube, 550.0, :required)
  for change in drawing.drag(stack, 575.0) {
    Console.print("{drawing.name(change.measurement)} {change.value.to_fixed(1)}")  // seat angle 74.6
  }

  _ = drawing.release()
}
```

demo/ has a whole road frame. It prints a drag's bytecode, runs into a limit, and ends with a seek.
Build it with `stet build demo/main.stet -o tmp/demo`, and run `tmp/demo`.

## Calls
| Call | What it does |
|-|-|
| `measure(name, value)` | Adds a measurement. Use its handle only with this drawing. |
| `relate(relationship)`, `relate_all(list)`, `unrelate(name)` | Add or remove relationships. `relate_all` adds all of them or none. |
| `pin(measurement, value, strength)`, `unpin(measurement)` | Hold a value, or free it. |
| `drag(measurement, value, strength = :strong)` | Moves a measurement. The first call plans, and the next ones replay. |
| `seek(goals, adjusted, strength = :strong)` | Adjusts some measurements until others come right, and pins them there. |
| `release()` | Ends a drag, as any other edit does, apart from `measure` and setting or removing limits. It's never refused. |
| `set_limits(measurement, lowest, highest)`, `remove_limits(measurement)` | Keep a measurement within limits, or stop doing so. Either end can be left out. |
| `value(measurement)`, `name(measurement)` | Read a measurement. |
| `pin_of(measurement)` | Reads its pin's `value` and `strength`, if it has one, whether that holds or has given way. |
| `limits_of(measurement)` | Reads its `lowest` and `highest`, which are none if it has no such limit. |
| `source(measurement)`, `yielded_pins()`, `yielded_relationships()`, `listing()` | Show what decides a value, what gave way, and the drag's bytecode. |

An edit returns the measurements that changed, with their new values, each after those that it's
worked out from. Or it fails with a `Refusal`, such as a `:cycle` or a `:conflict` that names the
relationships, an `:impossible` value, or one that's `:outside_limits`.

Formulas are made of measurements and floats, by `plus`, `minus`, `times`, `over`, `at_most`,
`at_least`, `hypot`, `squared`, `negated`, `abs`, `sqrt`, `sin`, `cos`, `tan`, `asin`, `acos`, `atan`,
`atan2`, `to_radians` and `to_degrees`. Import `Term` to get those. The module `common` has the
routines for `equal`, `sum`, `product` and `right_triangle`. Nothing checks that your own routines
are rearrangements of the same equation.

## Limits
Give a measurement a lowest value, a highest, or both. Here the demo's frame is as it's first drawn.

```stet
drawing.set_limits(bike.head_tube, 100.0, 220.0)
drawing.set_limits(bike.trail, lowest: 50.0)
_ = drawing.drag(bike.stack, 380.0) catch :outside_limits(breach) {
  Console.print("{breach.name} {breach.value.to_fixed(2)} {breach.limit}")  // head tube -32.08 100
}
```

- The ends are included, exactly. New limits replace all of a measurement's old ones.
- `set_limits` is refused for the first of these: a number is `:not_finite`, the two make a
  `:backward_range`, or the measurement is `:already_outside` them.
- Setting or removing limits moves nothing, and doesn't end a drag. It counts from the next call.
- An edit or a move that would break a limit is refused as `:outside_limits`, however strong it is, and
  after every other kind of refusal. Its `Breach` has the `measurement`, its `name`, the `value` that it
  would have had and the `limit`. If there are several, it's the measurement that was added first.
- Nothing gives way to a limit, since directions are chosen without looking at values. A pin outside
  the limits is accepted if it gives way, and an edit that would bring it back is refused.
- A seek counts a value that would break any limit as impossible.
- `release` is still never refused. If springing back would break a limit, it leaves a pin, as below.

## Seeking
Some knowns determine a frame but can't all be pinned, since that would need a cycle. Pin what you
can, and seek the rest. Here the demo's frame has its fork, rake, wheel radius, drop and chainstay
pinned, and `Goal` and `Adjustment` are imported from eitherway.

```stet
_ = drawing.pin(bike.head_tube, 150.0, :required)
_ = drawing.pin(bike.top_tube, 550.0, :required)
_ = drawing.pin(bike.seat_angle, 74.0, :required)

// Pinning the down tube too would be refused, so find the head angle that makes it fit.
_ = drawing.seek([Goal(bike.down_tube, 600.0)], [Adjustment(bike.head_angle, 68.0, 76.0)])
Console.print("head angle {drawing.value(bike.head_angle).to_fixed(2)}")  // head angle 70.42
```

Give one to four goals, and as many measurements to adjust. A range includes its ends, and a goal is
met within 0.000001 of its target. Once values are found, this happens as one edit:
- Each adjusted measurement is pinned there, at the seek's strength, in place of any pin that it had.
  These are ordinary pins, and later in the list is newer.
- Each goal loses any pin that it had, and counts as just added, in the order given. So goals are the
  first to move, and nothing holds them afterward.

A seek is refused for the first of these that applies:
1. It's malformed: `:no_goals`, `:too_many_goals`, `:unequal_counts`, `:named_twice`, `:not_finite` or
   `:backward_range`.
2. A goal or an adjusted measurement is `:pinned` more strongly than the seek.
3. The new pins can't all hold, which is a `:cycle` or a `:conflict`, as for a drag.
4. It finds `:no_answer`. That names the goals.

If the present values are in range and would meet the goals, they're the answer. Otherwise the search
starts from them, so it tends to find an answer that's near. The same calls always give the same one,
and you can narrow a range to choose another. With one goal, it also looks at the range's ends. If the
goal is above its target at one of those three values and below it at another, with no jump or
impossible value between, the seek succeeds, unless no number is precise enough.

Beyond that, it gives up after about 700 trials, so `:no_answer` doesn't show that there's none. With
two to four goals, it missed about 1 in 10,000 random frames that had an answer and no limits. It
can miss:
- an answer in a narrow spike or dip, or in a small patch of possible values among impossible ones
- with several goals, an answer on the very edge of what's possible, or goals that have jumps, flat
  stretches or many ups and downs
- with several goals, an answer that's far from the present values, in ranges that are far too wide
- with several goals, an answer that's close to the limits of measurements that aren't adjusted

Narrower ranges help with most of these. A side that's solved for keeps its sign in every trial, so an
answer that needs the other sign isn't found.

With loose limits on twelve of a frame's measurements, a seek with several goals missed under 1 in 100
random frames, and with tight ones up to 1 in 12. With every target right on a limit, it missed 1 in 20
with two goals, and over half with four. With one goal, it missed none of these.

## Signs
When `right_triangle` solves for a short side, that side keeps the sign that it had just before the
edit, so a bottom bracket rise stays a rise. A drag keeps the signs from just before its first
accepted move until it ends, even if a side touches zero on the way. A routine of your own can ask
for the same, as in `x.from(area.sqrt()).keeping_sign()`. Its formula then gives only the size.

That's the whole rule, and it has limits:
- Nothing else chooses between two roots. Any other routine gives just what its formula does, and a
  hypotenuse that's solved for is never negative.
- Zero counts as positive, so a side that's left at zero grows positive.

## What gives way
- The strengths are `:required`, `:strong`, `:medium` and `:weak`. A relationship is required unless
  you give it a strength. What's required never gives way, so the edit is refused instead.
- At equal strength, a drag beats a pin, a pin beats a relationship, and the newer beats the older.
- A pin that isn't required also gives way if it would need a cycle, however strong it is. `pin`
  still succeeds, so look at `yielded_pins()`.
- What gave way is kept, with its value, and comes back when it can. Directions are chosen without
  looking at values, so `unpin` and `unrelate` are refused if what comes back is impossible or breaks
  a limit.
- A seek's pins have to hold when they're placed, or it's refused. Later they give way like any others.
- A drag never gives way. It's refused if something stronger is in its way. It takes its
  measurement's own pin along, unless that pin is stronger.
- Unpinned measurements move only when they must. Those pinned or dragged most recently are the last
  to move, and otherwise those added later move first. A seek's goals count as just added.

## Letting go
When a drag ends, what gave way to it springs back. If that has no finite answer or would break a
limit, `release` moves nothing, and leaves the dragged measurement pinned where it is, at the drag's
strength, in place of any pin that it had. That's an ordinary pin from then on, and `pin_of` shows it.

Any other edit that ends a drag, including a different drag, is first tried with no such pin. If it's
impossible, and a release would have left the pin, then the pin is left and the edit answers as it
would just after that release. If it would be refused even then, it gets its first refusal, no pin is
left, and the drag stays in force. A broken limit counts as impossible here, and so does a seek that
finds no answer.

## Speed
An edit repairs the last plan, and runs only the routines that it disturbs. If a repair would take
too long, the drawing is planned afresh, which is quadratic at worst. `unrelate`, the two `yielded_`
calls and a refusal for a cycle or a conflict each go through the whole drawing. An edit that adds or
turns a relationship may search all that's upstream for a cycle, which takes about 1.2 ms for 100,000.
An edit that ends a drag and is impossible or breaks a limit is planned up to three times, to see
whether a pin is left.

A seek plans once to try values, which replays bytecode as a drag does, and again to make the edit. On
the demo's frame it takes 4 to 30 µs, or 0.15 to 0.3 ms if it finds no answer, and twice that if it's
then tried again with a pin left. Among 200 unconnected frames it takes about the same, though a cycle
or a conflict then takes 0.1 ms. If each trial runs 100,000 relationships, it takes about 35 ms, or 0.3 s
to find no answer.

A move or a seek's trial checks only the limits of what it moves. An edit, or the first move after
limits change, also looks up which of those have any. Setting or removing limits plans nothing.

The checks below add 10 to 30% to most edits, and nothing to a move. Two kinds of edit pay more. One
that turns a relationship around visits all that's downstream, even if none of it moves, which takes
1.4 ms for 100,000. And in a small drawing, each pin that has given way costs up to 1 µs an edit.

These times are from one core of a shared Xeon, and vary by up to 2x from run to run. bench/main.stet
times single calls.

| Drawing | One move of a drag | An edit |
|-|-|-|
| The demo's frame, with 17 measurements | 0.04 to 0.13 µs | 1 µs |
| Chains of 100,000 relationships, if a few of them move | 0.02 to 0.05 µs | under 0.1 ms, apart from the cases above |
| The same, if all of them move | 0.3 to 0.6 ms | 10 to 60 ms, or up to 250 ms to add them all |

bench/day.stet times a builder's day: 20,000 gestures on one frame, and 500 on a range of 200 frames
that are tied together. Each changes a pin, and drags through 200 moves. Build it with
`stet build bench/day.stet`, and run `tmp/day`. It peaks at 2.4 MB.

| Part of the day | Time |
|-|-|
| The single frame's gestures | 0.35 s |
| Building the range, one `relate` and one `pin` at a time | 0.06 s |
| The range's gestures | 0.35 s |

## How sure it is
**Proved**
- Every value is always a finite number, and within its limits.
- A refused call leaves every value, pin, limit, relationship and direction as it was, and makes no pin
  newer or older. `source`, `pin_of`, `limits_of` and the `yielded_` calls answer as before, and so does
  the next move of a drag that's in force.
- An edit returns the measurements that changed, once each, with their new values, and no others. A
  drag leaves out the one that's dragged, which gets the value that you gave.
- `relate` and `unrelate` add or remove just the relationships that you name, with their measurements
  and strengths. That each one then has the right name and formulas is only tested.
- `release` is never refused, and ends the drag. That it always finds an answer is checked on every
  call, and it would panic otherwise.
- An edit changes only the pins that you name, and the one that a drag may leave. That pin has the
  drag's value and strength. It's left only if springing back was tried, and gave no finite answer or
  broke a limit.
- `set_limits` is refused just for its three reasons, in their order. Otherwise it changes that
  measurement's limits and nothing else, as `remove_limits` does. No other call changes a limit.
- The check of an edit's new values finds a breach just when they're all finite and one is outside its
  limits. The breach has the first such measurement that was added, its value and the limit that it
  breaks.
- When you repeat a refused drag, it's refused without planning again only if no value, pin, limit or
  relationship has changed. If the refusal was for an impossible value or a limit, your new value is
  still tried.

**Checked at each edit and at the start of each drag.** The planner isn't proved, and if it broke one
of these rules, the edit would panic. The checks are proved to give each rule for the whole drawing,
and for each later move of the drag.
- The relationships that hold have an order with no cycle, and no two write the same measurement.
- Every required relationship and pin holds, and so does the drag. So no edit is accepted if those
  can't be ordered.
- Each pin that holds has its value.
- After an accepted seek, each goal is met and has no pin. Each adjusted measurement is in its range,
  and is held there by a pin of the seek's strength. The search isn't proved either.
- When the bytecode updates a measurement, it goes on to update each one that's worked out from it.
  It also updates the output of each relationship that has just come to hold.
- No routine that's run writes a measurement that's dragged, that the plan holds still, or that an
  earlier routine wrote or read.
- The bytecode stores no measurement twice, and no instruction writes a register that an earlier one
  wrote or read.
- The planner only reports a cycle or a conflict if no choice of directions keeps all that's
  required. This leaves out drags and seeks that aren't `:required`.
- **In a drawing of up to 100 measurements and relationships in all,** which is about four frames, a
  pin or a relationship only gives way if keeping it would cost one that beats it, or need a cycle.
  That the newer of two equally strong relationships beats the older is only tested.

**Only tested**
- A good edit is accepted, and a bad one gets the right refusal, with the right names in it. The
  proofs alone would allow a good edit to be refused.
- Each measurement is worked out by its relationship's routine, from the others' new values and not
  their old ones. That goes for trying to spring back too. The answer is the formula's, bit for bit,
  however long the bytecode is. A routine reads only its relationship's measurements.
- `source`, `pin_of`, `limits_of` and the `yielded_` calls describe the drawing correctly.
- With over 100 measurements and relationships, a weaker pin gives way before a stronger one. The check
  would take too long there, so a test runs it after each edit of some long ladders.
- The right unpinned measurements move, and the values satisfy each relationship that holds. Random
  edits of up to 40 measurements, with nonlinear relationships and impossible values, are compared with
  a model. So are smaller ones whose limits come and go.
- A seek ends, keeps present values that would do, finds what it's promised to, and is refused in the
  right order. Its pins and goals take the right ages, and the rest is as for pinning. Random seeks are
  compared with the model, and with a drawing that makes each trial as a whole edit. Others copy 2,000
  random frames from six knowns each.
- Solving for a side never flips its sign. The instruction that applies a sign is proved, but not that
  it's given the right one.
- A release that leaves a pin moves nothing, and another edit leaves one just when it should. Such
  drags are rare, so a test seeks them out and compares the edits that follow with the model.
- A repaired plan gives the same answers as one that's made afresh. The planner's working state isn't
  among what a refusal is proved to leave alone, so it's only tested that later edits answer as they
  would have, and that a repeated drag is refused just as planning it again would refuse it.
- A small edit at the far end of a chain, a ladder or a hub is about as quick at any size. A call
  is about as quick with 100,000 limits on measurements that it doesn't move.
- Nothing panics, if each measurement is used with its own drawing.
