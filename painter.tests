import ./helpers { text_scene }

// If the quick search gave up on everything, the other tests would still pass.
test "no plan on a small screen needs the slow search, which finds the same orders" (seed: u64) {
  scene = text_scene(seed, 6, 80)
  facts = Survey.new(scene.before, scene.wanted, scene.typing)
  opening = Opening {}
  plan = Plan { opening, copies: [], stale: facts.changed }
  draft = plan.draft(scene.wanted, facts)
  expect draft is :routed(_, _)

  (stretches, hops) = plan.divide(scene.wanted)
  expect draft.stream(scene.wanted)
    == plan.search_by_frontiers(scene.wanted, facts, stretches, hops)
}
