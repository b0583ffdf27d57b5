import system { FakeDisk }
import server/saved_state_disk
import ./outgoing

test "a change whose read is too slow fails, and saves nothing"
    with Fs, Disk, FileInfo, FileControl = FakeDisk.new() {
  var opened = saved_state_disk.open_in(database, "data")
  opened.fail_reads("ann")
  with saved_state.Store = edit opened {
    expect save(
      (state, _) => outgoing.post(edit state, "ann", "a", :order("buckets"), true)
    ) fails error.Error { cause: :slow, effect: :not_applied, .. }
    expect database.state().session("ann").next_out == 1
  }
}
