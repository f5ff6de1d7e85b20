// Says how much more memory the server can spare.
import runtime
import serving

// Near three quarters of the limit, the runtime begins to end large tasks, and a session's draft
// would go with it. So this counts up to three fifths, which leaves room for a draft's table to
// double. `config.has_memory_for_growth` won't do, since it doesn't count drafts or running fits.
pub fn spare_bytes() -> Int {
  limit = runtime.read(:memory_limit) else return Int.max_value()

  // A shortage that a test simulates only shows in the second of these.
  used = runtime.read(:memory)
    else runtime.read(:memory_long_lived)
    else panic("a process with a memory limit measures its memory")
  max(serving.Split.quick.of(limit) - used, 0)
}
