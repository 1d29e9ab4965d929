import ./bench/samples { hostile }
import ./cell_set { CellSet }
import ./generators/scenes { text_scene }
import ./helpers { expect_correct }
import ./request { Goal }
import ./screen { Field }

// If the quick search gave up on everything, the other tests would still pass.
test "no plan on a small screen needs the slow search, which finds the same orders" (seed: u64) {
  scene = text_scene(seed, 6, 80)
  facts = Survey.new(scene.before, scene.goal())
  opening = Opening {}
  plan = Plan { opening, copies: [], stale: facts.changed }
  draft = plan.draft(scene.wanted, facts, limit: none) else panic("there was no limit")
  expect draft is :routed(_, _)

  (stretches, hops) = plan.divide(scene.wanted, facts)
  search = SlowSearch.new(scene.wanted.cells(), facts, plan.stale, stretches)
  expect draft.size() == search.size + hops.size()
  expect draft.stream(scene.wanted) == search.write(scene.wanted.cells(), facts, hops)
}

// The slow search takes four times as long on these. That's still inside test/speed.sh's limit, but
// isn't well under a millisecond.
test "hostile updates get the quick search, up to the largest terminal" {
  set_time_limit(120s)
  (rows, columns) = each((24, 80), (43, 132), (62, 160))
  for update in hostile(rows, columns, 0) {
    typed = CellSet.new(update.typing, update.wanted)
    facts = Survey.new(update.before, Goal { wanted: update.wanted, typed, leave_cursor: false })
    for (opening, stale) in [(Opening {}, facts.changed), (clear(facts), facts.inked)] {
      plan = Plan { opening, copies: [], stale }
      expect plan.draft(update.wanted, facts, limit: none) is some(:routed(_, _))
    }
  }
}

test "the quick search's size is a lower bound, even if it can't write the plan" (seed: u64) {
  set_time_limit(120s)
  scene = text_scene(seed, 62, 160)
  typed = CellSet.new([Field { row: 20, column: 0, length: 4200 }], scene.wanted)
  facts = Survey.new(scene.before, Goal { ..scene.goal(), typed })
  opening = clear(facts)
  plan = Plan { opening, copies: [], stale: facts.inked }
  (stretches, _) = plan.divide(scene.wanted, facts)
  found = Route.find(Pieces.new(scene.wanted.cells(), facts, plan.stale, stretches))
  size = SlowSearch.new(scene.wanted.cells(), facts, plan.stale, stretches).size
  expect found.size <= size
  expect found.size == size or not found.can_be_written
}

test "a plan that's cut into short stretches is right, and always gets the quick search" (
  seed: u64,
) {
  set_time_limit(120s)
  (rows, columns, longest_stretch) =
    each((62, 160, max_count), (3, 80, 1), (3, 80, 17), (3, 80, 64))
  scene = text_scene(seed, rows, columns)
  facts = Survey.new(scene.before, scene.goal())
  opening = Opening {}
  plan = Plan { opening, copies: [], stale: facts.changed, longest_stretch }
  draft = plan.draft(scene.wanted, facts, limit: none) else panic("there was no limit")
  expect draft is :routed(_, _)
  size = draft.size()
  stream = draft.stream(scene.wanted)
  expect stream.size == size
  expect_correct(scene, stream)
}
