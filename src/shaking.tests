import ./plan

// Each team has two picks, and passes 6 checkpoints apart from those on its laps.
fn suits_relay(movers: Size, laps: Int) -> Bool {
  route = "stage S X F" + " M N".repeat(laps) + "\n"
  suits(plan.parse("teams 300\ncheckpoints S F M N a b\nfork X: a | b\n{route}{route}"), movers)
}

test suits_relay {
  250, 0  => true
  251, 0  => false
  100, 23 => true
  100, 24 => false
}
