// Tells when the engineer asks for the run to stop.
import sockets { SignalQueue }

pub port Interrupts {
  // Reports each request once, and doesn't wait for one.
  poll() within forever -> interrupted | quiet
}

pub data StopSignals { queue: read SignalQueue }

pub StopSignals is Interrupts {
  fn poll(self) -> Interrupts.poll {
    while @queue.next(wait: 0s) is some(signal) {
      if signal is :int | :term { return :interrupted }
    }

    :quiet
  }
}
