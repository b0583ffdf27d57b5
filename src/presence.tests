test "only the latest login counts, in whatever order the connections come and go" {
  var roster = Roster()
  for login in each([1, 2], [2, 1]) { roster.enter("ann", login) }
  roster.leave("ann", 1)
  expect roster.is_online("ann") and not roster.is_online("bo")

  roster.leave("ann", 2)
  roster.enter("ann", 1)
  expect not roster.is_online("ann")
}
