// Ctrl-Z, on a terminal that may have stalled.
//
// The library leaves the screen, stops the program and returns to the screen, all in one call. That
// has no wait in which to send the backlog, so the program would stop with the screen still open.
// It's called twice instead, with a wait between, and part of each call is cut out:
//
//                  leave the screen   stop      return to the screen
//     first call   sent               refused   dropped
//     second call  dropped            made      sent
import screen_io { ScreenIo }
import unix
import ./output

pub shared port Progress = Suspension { is_between_stops, refuse_stop_if_first }

pub type Suspension { has_refused_stop: Bool = false }

pub fn Suspension.new() -> Suspension { Suspension {} }

fn Suspension.is_between_stops(self) -> Bool { @has_refused_stop }

// Returns whether this stop is refused.
fn Suspension.refuse_stop_if_first(edit self) -> Bool {
  @has_refused_stop = not @has_refused_stop
  @has_refused_stop
}

// The library's own ScreenIo has to be given the two providers that follow this one.
pub data CallTwice {}

pub CallTwice is ScreenIo {
  forward size, palette, is_full_screen, hold, release, draw, write, read, wait_for_resize

  fn suspend(self) -> ScreenIo.suspend {
    _ = ScreenIo.suspend()
    if output.wait_until_sent() { ScreenIo.suspend() } else { :canceled }
  }
}

pub data RefuseFirstStop {}

pub RefuseFirstStop is Terminal {
  forward is_terminal, size, set_exit_sequence, redirect_output, restore_output

  fn set_input_mode(self, mode: unix.InputMode) -> Terminal.set_input_mode {
    if mode is :stopped and Progress.refuse_stop_if_first() { return :failed(:busy) }
    Terminal.set_input_mode(mode)
  }
}

pub data DropBetweenStops {}

pub DropBetweenStops is Stdout {
  forward flush, write_unbuffered

  fn write(self, data: [u8]) {
    if not Progress.is_between_stops() { Stdout.write(data) }
  }
}
