// Proves that a heartbeat that was saved stays saved. Nothing calls this code.
part of evidence

// The store only allows changes that include the earlier evidence, so none can lose a heartbeat.
pub proof fn saved_heartbeats_stay_saved(earlier: Evidence, later: Evidence, batch: Batch) {
  require earlier.has_saved(batch), later.includes(earlier)
  claim later.has_saved(batch)
  claim every second: Int {
    (later.usable.has(second) or not batch.usable.has(second))
      and (later.frozen.has(second) or not batch.frozen.has(second))
  }

  claim if batch.is_final { later.handed_in is some(end) and end >= batch.end }
}
