// A log that loses one line.
import system
import unix
import server/scenarios
import ../main { run_main }

type Count { lines: Int = 0 }

fn Count.next(edit self) -> Int {
  @lines += 1
  @lines
}

shared port LineCount = Count { next }

// A log that refuses one line, by whichever port it's written, and takes those before and after.
// It prints that line instead, so that the test can see what was lost.
data LosingLog { refused_line: Int }

fn LosingLog.accepts(self, line: Str) -> Bool {
  is_refused = LineCount.next() == @refused_line
  if is_refused { Console.print(line) }
  not is_refused
}

LosingLog is Log {
  forward is_enabled

  fn line(self, line: LogLine) {
    if @accepts(line) { Log.line(line) }
  }

  fn record(self, record: system.LogRecord) {
    if @accepts(record.message) { Log.record(record) }
  }
}

LosingLog is unix.Stderr {
  fn write(self, bytes: [u8]) -> Stderr.write {
    if @accepts(bytes.utf8_lossy()) { Stderr.write(bytes) } else { :failed(:full) }
  }
}

// Runs a scene in which the machine's log refuses this line, counted over all of its runs.
pub fn with_line_lost(refused_line: Int, level: Str, scene: fn()) {
  with LineCount = Count {} {
    scenarios.run(
      () => with Log, Stderr = LosingLog { refused_line } { run_main() },
      autostart: false,
      settings: ["LOG_LEVEL={level}"],
      scene,
    )
  }
}
