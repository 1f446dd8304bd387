// A one-time upgrade. An older build blanked the address of an owner who conveyed all of their
// share to themselves, and the migration `create_stale_plot` marks the plots where that may have
// happened.
part of records

// A plot's row in `stale_plot`, which says that its owners have to be worked out again.
data StaleMark is Row {}

// Saves each stale plot's owners again, from its book as it is, which also removes its mark. This
// runs before the service starts, or else the first change to such a plot would alter notices that
// it has nothing to do with.
pub fn refresh_stale() {
  claim before note_save(stored, saved) { identical(saved, stored) }

  for id in db.all<Int>("select plot_id from {access.stale_plots()}") {
    db.transaction(tx => refresh(edit tx, id))
  }
}

fn refresh(edit tx: Tx, plot_id: Int) { update_book(edit tx, plot_id, _ => ()) }
