// Keeps the database's own rules quick to check, in a change that has many promises. A rule about a
// crate goes through all of its journeys, so it mustn't be checked again for each of them.
import server/db { Tx }

// With fewer promises than this, the checks are quick however Postgres goes about them.
pub const many = 100

// Follows the saving of new promises. If its statistics are from before a season was entered,
// Postgres goes through all the planned journeys for each crate.
pub fn refresh_statistics_if_many(edit tx: Tx, made: Size) {
  if made >= many { tx.execute("analyze crate, journey, leg") }
}

// Checks what has been written so far, which then has to keep every rule. Each journey that's
// written has its crates checked, so this is for when the new ones have none yet. The commit then
// checks a crate just once, however many legs it has been given.
pub fn run_early_if_many(edit tx: Tx, to_make: Size, released: Size) {
  // Releases count here, since their checks are among those that are waiting.
  if to_make + released < many { return }

  // Legs aren't analyzed, since Postgres has yet to step over those that were just released.
  tx.execute("analyze crate, journey")

  // In a fleet of a few crates, Postgres would check them all before it looked for a journey's.
  // This leaves it only lookups by key.
  tx.execute("set local enable_indexscan = off")
  tx.execute("set local enable_indexonlyscan = off")
  tx.execute("set constraints all immediate")
  tx.execute("set constraints all deferred")
  tx.execute("set local enable_indexscan = default")
  tx.execute("set local enable_indexonlyscan = default")
}
