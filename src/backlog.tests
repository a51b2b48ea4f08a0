fn hold_ticket(delay: Duration, length: Duration) {
  _ = tasks.sleep(delay)
  _ticket = Backlog.issue_ticket(Backlog.latest().number)
  _ = tasks.sleep(length)
}

test "a wait lasts until the earlier batches are done, and not the later ones"
    with Backlog = Rounds.new() {
  began = Clock.monotonic()
  _ = tasks.all(
    () => hold_ticket(1s, 4s),
    () => hold_ticket(1s, 2s),
    () => hold_ticket(3s, 60s),
    () => {
      _ = tasks.sleep(2s)
      wait_for_arrived_lines([])
      expect 5.09s <= Clock.monotonic() - began < 5.19s  // It takes 0.1 s to settle.
    },
  )
}
