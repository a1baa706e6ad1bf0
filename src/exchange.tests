import system

test "each way that a bridge ends has its own fault" {
  expect fault_for(:killed(11)) == :killed(11)
  expect fault_for(:needs_terminal) == :unreachable("it needs a terminal")
  expect fault_for(:failed(:denied)) == :unreachable("{system.FsError.denied}")
}
