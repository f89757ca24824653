import system { FakeLog, FakeStdout }

test "the slow page is over budget, and the suggested fixes bring it within" {
  var stdout = FakeStdout.new()
  code = with Console = edit stdout, Log = FakeLog.new() { main() }
  expect code == 0
  expect stdout.out.utf8_lossy() == """
    == before
    over budget: 52 calls, and the limit is 5
    over budget: 50 wasted round trips, and the limit is 0
    52 calls, 50 round trips to save
    feed/author: 50 calls
      reuse saves 40: `SELECT * FROM users WHERE id IN (?)` repeats a read made at feed/author
      batch saves 9: `SELECT * FROM users WHERE id IN (?)` is called for each item from feed/posts
    feed/banner: 1 call
      overlap saves 1: `SELECT * FROM banners` could start together with feed/posts
    == after
    within budget: 3 calls, 0 round trips to save

    """
}
