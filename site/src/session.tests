import ./cluster { Pose }

type Run = Int where 1 <= it <= 70
type Step = play(Run) | refused | undo(Run) | redo(Run) | reload
type Steps = List<Step> where it.size <= 8

fn compare_with_a_plain_list(steps: [Step]) {
  var real = Session(Saved { seed: 0 }), tried = 0
  var versions: List<Voyage> = [Voyage(0)], at = 0
  for step in steps {
    match step {
      :play(count) => for _ in 0..count {
        move = versions[at].move_toward(tried * 37 % 529, tried % 3, Pose { turns: tried % 4 })
        tried += 1
        var next = copy versions[at]
        expect next.play(move) and real.play(move)
        versions.truncate(at + 1)
        versions.push(next)
        if versions.size > 61 { _ = versions.remove(0) }
        at = versions.size - 1
      }
      :refused => expect not real.play(Move { slot: 0, pose: Pose {}, column: 0, row: 5 })
      :undo(count) => for _ in 0..count {
        expect real.step_back() == (at > 0)
        at = max(0, at - 1)
      }
      :redo(count) => for _ in 0..count {
        expect real.step_forward() == (at < versions.size - 1)
        at = min(versions.size - 1, at + 1)
      }
      :reload => {
        real = Session(json.decode<Saved>(json.encode(real.to_saved())))
        versions.truncate(at + 1)
      }
    }

    expect real.voyage == versions[at]
  }

  while real.step_back() {}
  expect real.voyage == versions[0]
}

test "undo, redo and reloading agree with a plain list of voyages" (steps: Steps) {
  set_time_limit(120s)

  // It starts just short of the limit, so that a few more moves go past it.
  compare_with_a_plain_list([Step.play(58)] + steps)
}

test "moves that were too far back to undo stay so, however often the voyage is reloaded" {
  compare_with_a_plain_list([:play(65), :undo(30), :reload, :play(1), :reload, :undo(70), :reload])
}
