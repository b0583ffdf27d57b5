import system { FakeDisk }
import server/rules
import server/saved_state
import server/saved_state_disk
import ./incoming

test "no order is missed where one batch ends and the next begins"
    with Fs, Disk, FileInfo, FileControl = FakeDisk.new() {
  count = each(batch_size, batch_size + 1)
  with saved_state.Store = saved_state_disk.open_in(database, "data") {
    database.change(rules.no_caller(), (state, tx) => {
      tx.skip_proof()
      for number in 1..=count {
        incoming.receive(edit state, "ann", :message(:new, number, :order("roses")))
        state.open_orders.remove(("ann", number))
      }
    })

    follow_orders()
    expect store.read_state(database.state(), state => state.open_orders.size()) == count
  }
}

test "every waiting item is indexed, across batches and after a start that stopped partway"
    with Fs, Disk, FileInfo, FileControl = FakeDisk.new() {
  (waiting, indexed) = each((batch_size, 0), (batch_size + 1, 0), (batch_size + 1, batch_size))
  with saved_state.Store = saved_state_disk.open_in(database, "data") {
    database.change(rules.no_caller(), (state, tx) => {
      tx.skip_proof()
      for id in 1..=10 + waiting {
        incoming.receive(edit state, "ann", :message(:new, id, :order("roses")))
        if not (10 < id <= 10 + indexed) { state.queue_by_name.remove(("ann", id)) }
      }

      state.set_acknowledged(10)
    })

    index_queue()
    expect store.read_state(
      database.state(),
      state => state.queue_by_name.all().keys().map(key => key.1),
    ) == List.filled_by(waiting, at => 11 + at)
  }
}
