with Shared = Loans()

fn borrow_for(time: Duration) {
  tasks.isolated(() => {
    borrower = Borrower()
    borrower.borrow(1000)
    _ = tasks.sleep(time)
  })
}

test "a loan is waited for until it's repaid, but not for long" {
  time = each(1s, 1m)
  _ = tasks.all(
    () => borrow_for(time),
    () => {
      began = Clock.monotonic()
      _ = tasks.sleep(10ms)
      expect Shared.lent_to_others() == 1000 and not Shared.is_recalled(Clock.monotonic())
      while Shared.recall(Clock.monotonic()) {
        _ = tasks.sleep(10ms)
        expect Shared.is_recalled(Clock.monotonic())
      }

      expect Clock.monotonic() - began == min(time + grace_time, patience)
    },
  )

  _ = tasks.sleep(grace_time)
  expect Shared.lent_to_others() == 0 and not Shared.is_recalled(Clock.monotonic())
}
