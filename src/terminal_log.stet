// Keeps the log from holding up the music. The usual log waits a quarter of a second for a terminal
// that's stopped, and this one drops the line.
import exec
import net
import system { LogLevel, LogRecord }
import unix

// Unless standard error is a terminal, it leaves everything to the usual log.
pub type TerminalLog { terminal: net.ConnId? }

pub fn TerminalLog.new() -> TerminalLog { TerminalLog { terminal: open_terminal() } }

fn open_terminal() -> net.ConnId? {
  if not Terminal.is_terminal(:error) { return none }
  :ok(terminal) = Exec.standard_stream(:error) else return none
  terminal
}

pub TerminalLog is Log {
  fn line(self, line: LogLine) {
    some(terminal) = @terminal else return Log.line(line)
    _ = Net.write_some(terminal, "{line}\n")
  }

  fn record(self, record: LogRecord) {
    some(terminal) = @terminal else return Log.record(record)
    _ = Net.write_some(terminal, "{record}\n")
  }

  fn is_enabled(self, level: LogLevel) -> Bool { @terminal is not none or Log.is_enabled(level) }
}
