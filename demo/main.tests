import system { FakeLog, FakeStdout }

test "the advice follows the shop's workload" {
  var stdout = FakeStdout.new()
  code = with Console = edit stdout, Log = FakeLog.new() { main() }
  expect code == 0
  expect stdout.out.utf8_lossy() == """
    Customers look up their orders
      after 16: build by_customer
        would have saved 3008, costs 3000
      space used: 40 of 100
    Managers run reports
      after 29: drop by_customer for space
      after 29: build daily_sales + by_region
        would have saved 24650, costs 10000
      space used: 80 of 100
    New orders pour in
      after 149: drop daily_sales for upkeep
      after 149: drop by_region for upkeep
      space used: 10 of 100

    """
}
