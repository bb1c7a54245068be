// The stored data, and the rules that every change to it has to keep.
import server/saved_state { Tx }
import server/store
import ./callers
import ./sensors { Conditions }

const name_bytes = ascii_set_where(c => c is 'a'..='z' | 'A'..='Z' | '0'..='9' | '-' | '_')

// The name of a batch or a product. It can go in a path as it is.
pub type Name = Text where is_name(it), "must be 1 to 64 letters, digits, - or _"

fn is_name(text: Str) -> Bool {
  1 <= text.size <= 64 and text.bytes.all(c => name_bytes.has(c))
}

pub data Batch { pan: Text, product: Text, started_at: Moment }

pub type State {
  pub batches: store.Table<Text, Batch> = store.Table(),

  // By batch and second.
  pub readings: store.Table<(Text, Int), Conditions, store.OnDisk> = store.Table(),
}

pub State is store.Tables

pub const database = saved_state.Database<State>.new()

pub State is saved_state.Stored {
  fn rules(before: State, after: State, edit tx: Tx) {
    State { batches, readings } = after

    by_own_pan = batches.all_changes(before.batches, (_, old_batch, new_batch) => {
      batch = new_batch else return false
      old_batch is none and tx.role == callers.pan_role and tx.user_id == batch.pan
    })

    tx.guard_rule("only its own pan starts a batch", by_own_pan)

    readings_stay = readings.all_old_rows(before.readings, _ => false)
    tx.guard_rule("a reading is never changed or removed", readings_stay)

    posted_by_own_pan = readings.all_changes(before.readings, ((id, _), _, _) => {
      batches.get(id) is some(batch) and tx.role == callers.pan_role and tx.user_id == batch.pan
    })

    tx.guard_rule("only its own pan adds to a batch", posted_by_own_pan)
  }
}
