// What the proofs assume about walking through a table in the order of its keys.
import server/store

// Whether `from(start)` skips just the keys that come before it. The store promises that, but the
// prover can't show it of a key that holds a record. So it's a condition of the claims that need
// it, and src/tips.tests and src/temporary_notes.tests try it on awkward names.
pub spec fn starts_right<K: store.SavedKey>(
  start: store.Prefix<K>,
  is_before: fn(K) -> Bool,
) -> Bool {
  every key: K { start.follows(key) == is_before(key) }
}
