// Measures work for the tests of how it grows.
import runtime

// A test's steps are counted, so this is the same on any machine.
pub fn steps_for(work: fn()) -> Int {
  before = steps_so_far()
  work()
  steps_so_far() - before
}

fn steps_so_far() -> Int { runtime.read(:test_steps) else panic("this is a test") }
