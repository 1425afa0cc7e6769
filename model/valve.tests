// Returns the flow that a held breath drives into a bore that sends nothing back.
fn steady_flow(mouth: F64, lip: Level) -> F64 {
  var valve = Valve(), flow = 0.0
  for _ in 0..100 { flow = valve.reflect(Embouchure(0.5, lip), mouth, 0.0) }
  flow
}

test "the flow obeys Bernoulli's law, with drag" {
  slit = each(0.01, 0.4, 1.0)
  push = each(-2.0, -0.001, 0.0, 0.3, 5.0)
  flow = flow_through(slit, push)
  speed = flow / slit
  expect (push - flow).is_near(speed * speed.abs() + drag * speed, 1e-12)
}

test "more pressure first passes more air, and then shuts the reed" {
  expect steady_flow(0.0, 0.5) == 0.0
  expect steady_flow(0.1, 0.5) < steady_flow(0.35, 0.5)
  expect steady_flow(0.7, 0.5) < steady_flow(0.35, 0.5)
  expect steady_flow(0.9, 0.5) < 1e-12
}

test "a tighter lip passes less air" {
  expect steady_flow(0.4, 1.0) < steady_flow(0.4, 0.5) < steady_flow(0.4, 0.0)
}
