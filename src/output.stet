// Output to a terminal that may stop taking it.
//
// An ordinary write would then block the whole program, which couldn't act on a signal and save the
// plan. So what the terminal hasn't taken goes in a backlog, and any wait for it ends at a signal.
import tasks

const changed = tasks.Notify.new()

pub shared port Backlog = Unsent { bytes, add, remove_first }

pub type Unsent { waiting: List<u8> = [] }

pub fn Unsent.new() -> Unsent { Unsent {} }

fn Unsent.bytes(self) -> List<u8> { @waiting }

fn Unsent.add(edit self, data: [u8]) {
  @waiting.extend(data)
  changed.wake_all()
}

fn Unsent.remove_first(edit self, count: Size) {
  @waiting.remove_range(0, count)
  changed.wake_all()
}

// Sends the backlog while `work` runs. Whatever is left is then written, which may block for good.
pub fn send_during<R>(work: fn() -> R) -> R {
  outcome = tasks.cancel_when(work, keep_sending)
  Stdout.write(Backlog.bytes())
  outcome
}

fn keep_sending() {
  while changed.wait_until(() => not Backlog.bytes().is_empty()) {
    data = Backlog.bytes()
    match Stdout.write_unbuffered(data, more_ms: 0) {
      :torn(written) => Backlog.remove_first(written)
      // A terminal that has failed will never take it.
      :done | :failed(_) | :malformed => Backlog.remove_first(data.size)
      :canceled | :timed_out => return
    }
  }
}

// Returns false if the wait is cut short, as it is by a signal.
pub fn wait_until_sent() -> Bool { changed.wait_until(() => Backlog.bytes().is_empty()) }

pub data NeverBlocking {}

pub NeverBlocking is Stdout {
  fn write(self, data: [u8]) { Backlog.add(data) }

  fn flush(self) -> Stdout.flush { :done }

  // A frame that's cut short is left to the backlog, where its caller would have waited for it.
  fn write_unbuffered(self, data: [u8], _more_ms: Int) -> Stdout.write_unbuffered {
    if not wait_until_sent() { return :canceled }
    outcome = Stdout.write_unbuffered(data, more_ms: 0)
    :torn(written) = outcome else return outcome
    Backlog.add(data[written..])
    :done
  }
}
