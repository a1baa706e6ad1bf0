// Waits for something that the system sends no word of.
import tasks

const poll_time = 20ms

// Returns false if the condition still fails after `timeout`.
pub fn becomes_true(timeout: Duration, condition: fn() -> Bool) -> Bool {
  began = Clock.monotonic()
  while not condition() {
    if Clock.monotonic() - began >= timeout or tasks.sleep(poll_time) is not :woke { return false }
  }

  true
}
