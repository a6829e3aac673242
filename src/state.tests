// These tests break each rule in `State.rules` on purpose. The routes never do, so nothing else
// would notice if a rule were weakened or removed.

// Returns the name of the rule that this edit breaks, or "" if it's allowed.
fn broken_rule(before: State, role: Int, make_edit: fn(edit State)) -> Text {
  var after = copy before, tx = saved_state.fake_tx("someone", Moment.epoch(), role)
  make_edit(edit after)
  saved_state.run_rules(before, after, edit tx)
  if tx.broken_rule is some(broken) { "{broken.text()}" } else { "" }
}

test "only the owner sets the terms" {
  rule = "only the owner sets the terms"
  ada = Artisan { name: "Ada", crafts: [:setter], insured_cents: 1 }
  expect broken_rule(State {}, access.owner_role, state => state.artisans.put("ada", ada)) == ""
  expect broken_rule(State {}, access.clerk_role, state => state.artisans.put("ada", ada)) == rule

  rates = Rates { gold_cents_per_gram: 1, scale_tolerance_mg: 0 }
  expect broken_rule(State {}, access.clerk_role, state => { state.rates = rates }) == rule

  casting = Operation { name: "casting", craft: :caster, normal_loss_bp: 1, max_solder_mg: 0 }
  expect broken_rule(State {}, 0, state => state.operations.put("casting", casting)) == rule
}
