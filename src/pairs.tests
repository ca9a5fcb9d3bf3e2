const start = MonotonicTime.distant_past()

fn Pairs.partner(self, caller: Caller) -> Caller? { @caller_in(try @partner_seat(caller)) }

fn Pairs.ask(edit self, caller: Caller, name: Str, host: HostKey = 0) -> Joined {
  @join(caller, host, name, start)
}

test "the first two callers to ask for a name are partners" {
  var pairs = Pairs.new<Int>()
  expect pairs.ask(1, "call") == :opened and pairs.partner(1) is none
  expect pairs.ask(1, "call") == :already_seated and pairs.partner(1) is none
  expect pairs.ask(2, "call") == :completed
  expect pairs.ask(3, "call") fails :taken
  expect pairs.ask(1, "other") fails :busy
  expect pairs.partner(1) == 2 and pairs.partner(2) == 1 and pairs.partner(3) is none
}

test "a full relay opens no more pairs, but still completes them" {
  var pairs = Pairs.new<Int>()
  for caller in 0..max_pairs {
    expect pairs.ask(caller, "pair-{caller}", u64(caller)) == :opened
  }

  expect pairs.ask(-1, "another") fails :full
  expect pairs.ask(-1, "pair-0") == :completed
}

test "one host can't open all the pairs" {
  var pairs = Pairs.new<Int>()
  for caller in 0..max_pairs_per_host { expect pairs.ask(caller, "pair-{caller}") == :opened }
  expect pairs.ask(-1, "another") fails :full
  expect pairs.ask(-2, "elsewhere", host: 1) == :opened
  expect pairs.end("pair-0") == [0]
  expect pairs.ask(-1, "another") == :opened
}

test "ending a pair frees its name and both of its callers" {
  var pairs = Pairs.new<Int>()
  expect pairs.ask(1, "call") == :opened and pairs.ask(2, "call") == :completed
  expect pairs.end("call") == [1, 2]
  expect pairs.ask(3, "call") == :opened and pairs.ask(2, "other") == :opened
  expect pairs.partner(each(1, 2, 3)) is none
}

test "a pair is silent once either caller has been for a minute" {
  var pairs = Pairs.new<Int>()
  expect pairs.ask(1, "call") == :opened and pairs.ask(2, "call") == :completed
  pairs.mark_heard(1, start + 30s)
  expect pairs.silent(start + 59s).is_empty() and pairs.silent(start + 60s).keys() == ["call"]
  expect pairs.join(2, 0, "call", start + 60s) == :already_seated
  expect pairs.silent(start + 89s).is_empty() and pairs.silent(start + 90s).keys() == ["call"]
}

test "asking for another name doesn't keep a caller's old pair alive" {
  var pairs = Pairs.new<Int>()
  expect pairs.ask(1, "old") == :opened
  expect pairs.join(1, 0, "new", start + 59s) fails :busy
  expect pairs.silent(start + 60s).keys() == ["old"]
}
