// Takes back a save that fails or is interrupted.
import sockets
import unix { SignalKind }

// The program is to end by this signal.
pub data Stopped { signal: SignalKind }

// Ctrl-C, a plain `kill`, and closing the terminal.
const stop_signals: List<SignalKind> = [:int, :term, :hup]

// Calls `undo` unless `work` succeeds without a signal. `work` keeps a record of what there is to
// undo, which begins as `start`. It only notices a signal when it waits, and the program is killed
// if that takes longer than `grace`.
pub fn finish_or_undo<T, E>(
  take start: T,
  grace: Duration,
  work: fn(edit T) fails E,
  undo: fn(edit T),
) {
  var done = start

  // A second Ctrl-C mustn't cut the undoing short.
  sockets.ignore_signals(stop_signals, () => {
    (outcome, received) = sockets.until_signal(stop_signals, grace, () => {
      work(edit done) catch failure { return some(failure) }
      none
    })

    if outcome is not none or received is not none { undo(edit done) }
    if received is some(signal) { fail Stopped { signal } }
    if take outcome is some(failure) { fail failure }
  })
}
