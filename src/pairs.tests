fn Pairs.partner(self, caller: Caller) -> Caller? { @caller_in(try @partner_seat(caller)) }

test "the first two callers to ask for a name are partners" {
  var pairs = Pairs.new<Int>()
  expect pairs.join(1, "call") == :opened and pairs.partner(1) is none
  expect pairs.join(1, "call") == :already_seated and pairs.partner(1) is none
  expect pairs.join(2, "call") == :completed
  expect pairs.join(3, "call") fails :taken
  expect pairs.join(1, "other") fails :busy
  expect pairs.partner(1) == 2 and pairs.partner(2) == 1 and pairs.partner(3) is none
}

test "a full relay opens no more pairs, but still completes them" {
  var pairs = Pairs.new<Int>()
  for caller in 0..max_pairs { expect pairs.join(caller, "pair-{caller}") == :opened }
  expect pairs.join(-1, "another") fails :full
  expect pairs.join(-1, "pair-0") == :completed
}
