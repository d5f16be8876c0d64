// Prints the reports from a task of its own, so that the music never waits for their reader.
import io
import queue { Queue, Request, Response }
import tasks

// How long the end of the program waits for the last report to be read.
const last_wait = 1s

// Only the newest report waits its turn.
pub shared port Reports = Queue<Text> { handle }

fn reports(take request: Request<Text>) -> Response<Text> { Reports.handle(request) }

// Replaces any report that's still waiting.
pub fn post(lines: [Text]) {
  _ = queue.try_pop(reports)
  _ = queue.try_put(reports, lines.join("\n"))
}

// Returns whether it was all written.
fn print(text: Str) -> Bool {
  io.write_stdout("{text}\n") catch _ { return false }
  true
}

// Returns whether the last report was printed.
fn print_reports() -> Bool {
  var was_printed = true
  loop {
    match queue.pop(reports) {
      :ok(report) => was_printed = print(report)
      :not_yet => return false
      :done => return was_printed
    }
  }
}

// Prints the greeting, and then what's posted while `work` runs. Returns the result of `work`, and
// whether its last report was printed.
pub fn print_during<R: Owned>(greeting: Str, work: fn() -> R) -> (R, Bool) {
  tasks.race(
    () => {
      result = work()
      queue.close(reports)
      _ = tasks.sleep(last_wait)
      result
    },
    () => {
      _ = print(greeting)
      print_reports()
    },
  )
}
