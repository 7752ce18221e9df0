// Sees which comes first in a run: a signal to the wrapper, or the end of the worker's first
// process. That's a task of its own, so that it's seen truly while the wrapper waits for a lock.
import exec
import sockets
import tasks
import ./processes

const noted = tasks.Notify.new()

pub type Event = signal | worker_end

// What the wrapper and that task share, for one run of the worker.
pub shared port Lookout = Watch { first_event, note }

pub type Watch { first: Event? }

pub fn Watch.new() -> Watch { Watch { first: none } }

fn Watch.first_event(self) -> Event? { @first }

fn Watch.note(edit self, event: Event) {
  if @first is none { @first = event }
  noted.wake_all()
}

// Returns false if there's no signal in that time, or the worker ended first.
pub fn wait_for_stop(time: Duration) -> Bool {
  noted.wait_until(time, () => Lookout.first_event() == :signal)
}

// Whether the wrapper was signaled before its worker was seen to end. This finds even a signal that
// has only just been sent.
pub fn is_stop(signals: sockets.SignalQueue) -> Bool {
  if Lookout.first_event() is none and as_cleanup(() => signals.next(0s)) is not none {
    Lookout.note(:signal)
  }

  Lookout.first_event() == :signal
}

// Kills what the worker leaves if it ends by itself, and returns once the task is canceled.
pub fn keep_watch(worker: exec.ChildId, signals: sockets.SignalQueue) {
  (signal, has_ended) =
    tasks.race(() => signals.next(), () => processes.wait_for_first_process(worker))
  if signal is not none { Lookout.note(:signal) }
  if has_ended and not is_stop(signals) {
    Lookout.note(:worker_end)
    processes.kill_leftovers(worker)
  }

  _ = tasks.sleep(forever)
}
