// A simulated terminal that stops taking output. A test that uses it needs `with Line = Flow {}`.
import tasks
import server/scenarios
import ../main

// How many more bytes the terminal will take, or none while it takes them all.
pub shared port Line = Flow { set_room, pass }

pub data Flow { room: Size? = none }

fn Flow.set_room(edit self, room: Size?) { @room = room }

// Returns how many of the bytes get through.
fn Flow.pass(edit self, count: Size) -> Size {
  room = @room else return count
  passed = min(count, room)
  @room = room - passed
  passed
}

type StallingTerminal {}

StallingTerminal is Stdout {
  forward flush

  // A real write would block the whole program until it was killed.
  fn write(self, data: [u8]) {
    if Line.pass(data.size) < data.size { tasks.quit(137) }
    Stdout.write(data)
  }

  fn write_unbuffered(self, data: [u8], more_ms: Int) -> Stdout.write_unbuffered {
    var written = 0
    send_slowly(data, edit written)
    if written == 0 and not data.is_empty() { return :canceled }
    if more_ms > 0 {
      tasks.uncanceled(Duration.from_ms(more_ms), () => send_slowly(data, edit written))
    }

    if written == data.size { :done } else { :torn(written) }
  }
}

fn send_slowly(data: [u8], edit written: Int) {
  while not tasks.is_canceled() {
    count = Line.pass(data.size - written)
    Stdout.write(data[written..written + count])
    written += count
    if written == data.size or tasks.sleep(100ms) is not :woke { return }
  }
}

pub fn scene_with_stalls(steps: fn()) {
  scenarios.run(() => with Stdout = StallingTerminal {} { main.main() }, autostart: false, steps)
}
