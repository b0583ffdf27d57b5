import system { FakeDisk }
import server/saved_state
import server/saved_state_disk
import ./incoming

test "no order is missed where one batch ends and the next begins"
    with Fs, Disk, FileInfo, FileControl = FakeDisk.new() {
  count = each(batch_size, batch_size + 1)
  with saved_state.Store = saved_state_disk.open_in(database, "data") {
    database.change(rules.no_caller(), (state, tx) => {
      tx.skip_proof()
      for number in 1..=count {
        incoming.receive(edit state, "ann", :message(:new, number, :order("roses")))
        state.open_orders.remove(("ann", number))
      }
    })

    follow_orders()
    expect store.read_state(database.state(), state => state.open_orders.size()) == count
  }
}
