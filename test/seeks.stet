// Times seeks on the demo's frame, alone and among 200 that aren't connected. Each has to be quick
// enough to follow a hand, even when it's refused.
import eitherway { Adjustment, Drawing, Goal, Refusal }
import ../demo/frame { Frame }

const limit = 1ms
const rounds = 200

type Case = one_goal | four_goals | no_answer | none_of_four | conflict | stuck_drag

// Pins the frame, and returns the seek's goals and what it adjusts.
fn Case.prepare(self, edit drawing: Drawing, bike: Frame) -> (List<Goal>, List<Adjustment>) {
  var goals: List<Goal> = [
    Goal(bike.down_tube, 600.0),
    Goal(bike.wheelbase, 990.0),
    Goal(bike.top_tube, 550.0),
    Goal(bike.head_tube, 150.0),
  ]
  var adjusted: List<Adjustment> = [
    Adjustment(bike.head_angle, 68.0, 76.0),
    Adjustment(bike.drop, 40.0, 100.0),
    Adjustment(bike.reach, 350.0, 420.0),
    Adjustment(bike.stack, 500.0, 600.0),
  ]

  if self is :no_answer | :none_of_four | :stuck_drag { goals[0].target = 900.0 }
  if self is not (:four_goals | :none_of_four) {
    goals.truncate(1)
    adjusted.truncate(1)
  }

  if self == :conflict {
    for part in [bike.trail, bike.rake, bike.wheel_radius] {
      _ = drawing.pin(part, drawing.value(part), :required)
    }
  } else if self == :stuck_drag {
    _ = drawing.pin(bike.wheelbase, 987.0, :strong)
    _ = drawing.pin(bike.chainstay, 410.0, :weak)
    _ = drawing.pin(bike.reach, 385.0, :medium)
  } else if self is :one_goal | :no_answer {
    _ = drawing.pin(bike.head_tube, 150.0, :required)
  }

  (goals, adjusted)
}

fn Case.expects(self, refusal: Refusal?) -> Bool {
  match self {
    :one_goal | :four_goals => refusal is none
    :no_answer | :none_of_four | :stuck_drag => refusal is some(:no_answer(_))
    :conflict => refusal is some(:conflict(_))
  }
}

// Goes through all the frames in turn. Returns the best time of the later seeks, which a busy
// machine hardly affects, and which would show if refusals left work behind.
fn Case.time(self, frame_count: Size) -> Duration {
  var drawing = Drawing.new(), best = 1h
  bikes = List.filled_by(frame_count, at => frame.measure(edit drawing, "{at} "))
  for at, bike in bikes { _ = drawing.relate_all(frame.relationships(bike, "{at} ")) }
  seeks = bikes.map(bike => @prepare(edit drawing, bike))
  if self == :stuck_drag { _ = drawing.drag(bikes[0].front, 605.0) }
  for round in 0..2 * rounds {
    var (goals, adjusted) = copy seeks[round % frame_count], refusal: Refusal? = none
    goals[0].target += F64(round) / 100.0
    start = Clock.monotonic()
    _ = drawing.seek(goals, adjusted) catch found { refusal = found }
    if round >= rounds { best = min(best, Clock.monotonic() - start) }
    if not @expects(refusal) { panic("{self} gets the wrong answer in round {round}") }
  }

  best
}

fn main() {
  for case in Case.all {
    (alone, among_many) = (case.time(1), case.time(200))
    Log.line("{case}: {alone} alone, and {among_many} among 200")
    if max(alone, among_many) > limit { panic("{case} takes over {limit}") }
  }
}
