// Lets work that has drafts clear them, before a signal ends the program.
import io
import sockets
import tasks
import unix

// The program was asked to stop, and has cleaned up.
pub data Stopped { signal: unix.SignalKind }

// Clearing drafts is far quicker than this, unless the disk is stuck.
const time_to_clear_drafts = 1m

// A signal cancels `work`, and this then fails with `Stopped`, however that ends. Outside of this
// there's nothing to clear, so a signal ends the program at once.
pub inline fn until_signal<E: Copy>(work: fn() fails E) {
  (trouble, received) = sockets.until_signal([:int, :term, :hup], time_to_clear_drafts, () => {
    work() catch e { return some(e) }
    none
  })

  if received is some(signal) { fail Stopped { signal } }
  if trouble is some(error) { fail error }
}

// A cancel only arrives at a wait, and creating, reading or writing a file isn't one. So long work
// has to call this every so often.
pub fn stop_if_canceled() {
  if not tasks.yield_now() { fail io.Error { path: "", reason: :canceled } }
}
