// How many lines of moves the crew has played since the server started. No connection outlasts the
// server, so it needn't be saved.
import server/store

// The store can only leave a whole table unsaved, so the count is a table's only row.
const only_row = 0

pub type LineCount { rows: store.Table<Int, Int, store.Unsaved> = store.Table() }

pub LineCount is store.Tables

pub fn LineCount.new() -> LineCount { LineCount {} }

// The count, for claims.
pub spec fn LineCount.value(self) -> Int { @rows.row(only_row) else 0 }

pub fn LineCount.get(self) -> Int { @rows.get(only_row) else 0 }

pub fn LineCount.add_one(edit self) { @rows.put(only_row, @get() + 1) }
