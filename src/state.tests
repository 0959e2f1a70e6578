// Nothing in the server breaks the rule that guards each save, so this does it on purpose.
fn is_allowed(earlier: Game, later: Game) -> Bool {
  var tx = saved_state.fake_tx("", Moment.epoch())
  saved_state.run_rules(State { saved_game: earlier }, State { saved_game: later }, edit tx)
  tx.broken_rule is none
}

test "a save that would put the clock back is refused" {
  first = Game.new(1)
  var second = copy first
  _ = second.pass_hour()

  expect is_allowed(first, second) and is_allowed(second, second)
  expect not is_allowed(second, first)
}
