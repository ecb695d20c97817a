// The numbers that README.md and NOTES.md state, for claims to use. The code has constants of its
// own, and they're kept apart on purpose: if a claim used the code's, a slip in that constant would
// change the claim too, and the proof would still pass.

// A cooker is hot above this many degrees. The code's is `readings.boiling_point`.
pub const hot_celsius = 100

// A batch keeps at most this many bad lines. The code's is `batches.max_bad_lines`.
pub const bad_lines_per_batch = 100
