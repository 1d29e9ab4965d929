import ./reference/scenes { text_scene }

// If the quick search gave up on everything, the other tests would still pass.
test "no plan on a small screen needs the slow search, which finds the same orders" (seed: u64) {
  scene = text_scene(seed, 6, 80)
  facts = Survey.new(scene.before, scene.wanted, scene.typed(), scene.leave_cursor)
  opening = Opening {}
  plan = Plan { opening, copies: [], stale: facts.changed }
  draft = plan.draft(scene.wanted, facts, Int.max_value()) else panic("there was no limit")
  expect draft is :routed(_, _)

  (stretches, hops) = plan.divide(scene.wanted, facts)
  search = Search.new(scene.wanted.cells(), facts, plan.stale, stretches)
  expect draft.size() == search.size + hops.size()
  expect draft.stream(scene.wanted) == search.write(scene.wanted.cells(), facts, hops)
}
