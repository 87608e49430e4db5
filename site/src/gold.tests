type Dish = menu | bread | fish | soup | roast | salt | purse

Dish is Laden {
  spec fn work_left(self) -> Int { 1 }
}

fn holdings(ledger: Ledger<Dish>) -> List<Text> {
  ledger.shares.values().map(share => "{share.errand.name} {share.grains}").sorted()
}

test "offspring share their parent's gold, and the odd grains aren't lost" {
  var ledger = Ledger.new<Dish>(11, :menu)
  expect ledger.divide(0, [:bread, :fish, :soup])
  expect holdings(ledger) == ["bread 4", "fish 4", "soup 3"]
}

test "the head waiter waits for the very last grain" {
  var ledger = Ledger.new<Dish>(3, :menu)
  expect ledger.divide(0, [:roast, :salt])
  ledger.bring_home(1)
  expect ledger.home == 2 and not ledger.is_declared
  ledger.bring_home(2)
  expect ledger.home == 3 and ledger.is_declared
}

test "a job with too little gold can divide once more has reached it" {
  var ledger = Ledger.new<Dish>(1, :menu)
  expect not ledger.divide(0, [:bread, :soup])
  ledger.issue(4, :purse)
  expect ledger.issued == 5
  expect not ledger.divide(0, [:bread, :soup])
  ledger.hand_over(1, 0)
  expect ledger.divide(0, [:bread, :soup])
  expect holdings(ledger) == ["bread 3", "soup 2"]
}

test "gold that's sent out again has to come home again" {
  var ledger = Ledger.new<Dish>(10, :menu)
  expect ledger.divide(0, [:roast, :salt])
  ledger.bring_home(1)
  ledger.send_out(2, :bread)
  expect (ledger.home, ledger.issued) == (3, 10) and holdings(ledger) == ["bread 2", "salt 5"]
  ledger.bring_home(2)
  expect not ledger.is_declared
  ledger.bring_home(3)
  expect ledger.home == 10 and ledger.is_declared
}
