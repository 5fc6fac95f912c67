// call-draw run DESK [--once]
// call-draw send DESK
//
// Draws a fair sample of finished calls for team leaders to review. README.md describes the files
// in the folder DESK.
import cli
import error
import io
import json
import sockets
import tasks
import ./archive { Archive }
import ./config { Config }
import ./inbox
import ./worker

// Draws a fair sample of finished calls for team leaders to review.
data Options { command: Command }

type Command =
  | run(desk: cli.File, Run)  // draw, fetch, assign and publish until stopped
  | send(desk: cli.File)      // pass the events on standard input to the worker

data Run {
  once: Bool,  // do what can be done now, and exit
}

Options is cli.Cli { command as "COMMAND" }
Run is cli.Cli

fn read_config(top: Path) -> Config {
  json.decode_strict<Config>(io.read("{top}/config.json")) catch json.Error(e) {
    fail error.other("config.json: {e}")
  }
}

fn work(top: Path, once: Bool) -> u8 {
  terms = read_config(top)
  source = Archive.from_env()
  _lock = io.lock("{top}/lock", 0s) catch io.Error { reason: :busy, .. } {
    fail error.other("another worker is using this desk")
  }

  did_everything = worker.run(top, terms, source, once)
  if once and not did_everything { 3 } else { 0 }
}

// The worker is safe to stop at any point, so a signal only has to cancel it.
fn run(top: Path, once: Bool) -> u8 {
  (exit_code, received) = sockets.until_signal([:int, :term, :hup], 10s, () => {
    work(top, once) catch e {
      if tasks.is_canceled() { 1 } else { io.report(1, "call-draw: {e}") }
    }
  })

  if received is some(signal) { Signals.exit_with_signal(signal) }
  exit_code
}

fn send(top: Path) {
  // A mistyped folder would swallow the stream.
  if not io.exists("{top}/config.json") { fail error.other("that folder has no config.json") }
  inbox.forward_stdin(top)
}

fn main() -> u8 {
  options = cli.read<Options>("call-draw") catch e { return cli.report(e) }
  match options.command {
    :run(desk, how) => run(desk.path(), how.once)
    :send(desk) => {
      send(desk.path()) catch e { return io.report(1, "call-draw: {e}") }
      0
    }
  }
}
