// Tells when the engineer asks for the run to stop.
import sockets { SignalQueue }
import unix

pub port Interrupts {
  // Reports each request once, and doesn't wait for one.
  poll() within forever -> interrupted | quiet
}

pub data StopSignals { queue: read SignalQueue }

pub StopSignals is Interrupts {
  fn poll(self) -> Interrupts.poll {
    while @queue.next(wait: 0s) is some(signal) {
      if signal is :int | :term { return :interrupted }
    }

    :quiet
  }
}

// To stop or pause halfway would leave the desks in disagreement, and the timeout bounds every
// wait. So while `job` runs, signals go to a queue, which is only read until the first recall is
// sent.
pub fn hold_signals(job: fn(StopSignals) -> u8) -> u8 {
  catchable = unix.SignalKind.all.filter(signal => signal.can_be_received)
  sockets.receive_signals(catchable, queue => job(StopSignals { queue }))
}
