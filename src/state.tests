// These tests break each rule in `State.rules` on purpose. The routes never do, so nothing else
// would notice if a rule were weakened or removed.
import ./network { Asset }

// Returns whether the rules let someone in this role make the edit.
fn is_allowed(role: Role, make_edit: fn(edit State)) -> Bool {
  before = State {}
  var after = copy before, tx = saved_state.fake_tx("ann", Moment.epoch(), role: role.level)
  make_edit(edit after)
  saved_state.run_rules(before, after, edit tx)
  tx.broken_rule is none
}

test "only records staff change the network" {
  role = each(Role.all)
  pipe = Asset { kind: :main, ends: ["A", "B"] }
  expect is_allowed(role, state => { _ = state.network.save("M2", pipe) }) == (role != :crew)
}
