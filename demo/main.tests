import system { FakeLog, FakeStdout }

test "the price duplicates dates, and leaves charts at the root" {
  var stdout = FakeStdout.new()
  code = with Console = edit stdout, Log = FakeLog.new() { main() }
  expect code == 0
  expect stdout.out.utf8_lossy().lines() == [
    "With no duplication:",
    "  charts is at app, for orders, blog",
    "  dates is at app, for cart, blog",
    "  prices is at shop, for cart, orders",
    "  decimals is at shop, for prices at shop",
    "  cart inherits 114 kB and adds 0 kB",
    "  orders inherits 114 kB and adds 0 kB",
    "  blog inherits 94 kB and adds 0 kB",
    "  about inherits 94 kB and adds 0 kB",
    "When burdening a page costs as much as copying 10 kB:",
    "  charts is at app, for orders, blog",
    "  dates is at cart, for cart",
    "  dates is at blog, for blog",
    "  prices is at shop, for cart, orders",
    "  decimals is at shop, for prices at shop",
    "  cart inherits 110 kB and adds 4 kB",
    "  orders inherits 110 kB and adds 0 kB",
    "  blog inherits 90 kB and adds 4 kB",
    "  about inherits 90 kB and adds 0 kB",
  ]
}
