import ./long_voyage

fn blank(seed: Int, source: Source) -> KeptChart {
  summary = Summary { land: [], depth: 0, wonder: 0, wonder_at_finish: none }
  KeptChart { course: Course { seed, moves: [] }, source, summary }
}

test "a chart's summary has its figures, and its wonder after move 40 if it got that far" {
  (move_count, expected) = each(
    (39, (7, 209, none)),
    (40, (7, 208, some(208))),
    (160, (11, 1774, some(208))),
    (161, (7, 203, some(208))),
  )
  played = long_voyage.after(move_count)
  summary = KeptChart(played, :shared).summary
  expect (summary.depth, summary.wonder, summary.wonder_at_finish) == expected
  expect summary.outline().regions == played.atlas.regions
}

type Seed = Int where 0 <= it < 36
type Undos = Int where 0 <= it < 3
type Step = keep(Seed, Undos) | keep_shared(Seed) | delete(Seed) | reload

// The model remembers when each chart was last kept, and what undos it had if it's the player's
// own.
test "keeping and deleting agree with a plain table of charts" (steps: List<Step>) {
  var room = Room(), kept_at = Map<Int, Int>(), undos = Map<Int, Size>()
  for time, step in List.filled_by(28, seed => Step.keep_shared(seed)) + steps {
    match step {
      :keep(seed, fixed_moves) => {
        fits = kept_at.has(seed) or kept_at.size < 30
        expect room.keep(blank(seed, :own(fixed_moves))) == fits
        if fits { (kept_at[seed], undos[seed]) = (time, fixed_moves) }
      }
      :keep_shared(seed) => {
        fits = kept_at.has(seed) or kept_at.size < 30
        expect room.keep(blank(seed, :shared)) == fits
        if fits { kept_at[seed] = time }
      }
      :delete(seed) => {
        room.remove(Course { seed, moves: [] })
        _ = (kept_at.swap_remove(seed), undos.swap_remove(seed))
      }
      :reload => room = Room(room.to_saved())
    }
  }

  seeds = kept_at.keys().sorted_by(seed => -(kept_at.get(seed) else 0))
  expect room.charts
    == seeds.map(seed => blank(seed, if undos.get(seed) is some(n) { :own(n) } else { :shared }))
}

test "a damaged chart spares the others, and its text isn't erased" {
  (first, second) = (json.encode(blank(1, :shared)), json.encode(blank(2, :own(0))))
  var room = Room("{first}\n{second[..20]}\n{second}")
  expect room.charts == [blank(1, :shared), blank(2, :own(0))]
  room.remove(blank(1, :shared).course)
  expect room.to_saved() == "{second}\n{second[..20]}"
}
