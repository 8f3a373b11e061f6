// The command line.
import cli
import ./alarm { Limit, Window }

// Watches a serial driver's error counters, and logs how much they grow.
pub data Options {
  folder: cli.File,        // the driver's folder, which has a folder for each port
  threshold: Size = 10,    // warn when a port has more than N errors in the window
  ports: PortThresholds,   // give one port a threshold of its own
  window: Window = 1m,     // the time over which errors are counted
  settle: Settle = 100ms,  // the longest that a reload takes to change a port's files
  state: cli.File?,        // remember what was logged in FILE, and carry on from there
  forget: Absence?,        // forget a port once its folder has been gone for this long
}

pub Options is cli.Cli {
  folder as "FOLDER"
  ports as "--port NAME=N"
  window as "--window DURATION"
  settle as "--settle DURATION"
  state as "--state FILE"
  forget as "--forget DURATION"
}

type Settle = Duration where it >= 0s
type Absence = Duration where it > 0s

type PortThresholds = List<PortThreshold>
  where Set.of(it.map(own => own.name)).size == it.size, "names a port twice"

pub data PortThreshold { name: Text, threshold: Size }

pub PortThreshold is Shown {
  fn text(self) -> Text { "{@name}={@threshold}" }
}

pub PortThreshold is FromText {
  misfit = "must be like ttyS0=5"

  fn read(text: Str) -> PortThreshold? {
    (name, digits) = text.cut_last('=')
    if name.is_empty() { return none }
    PortThreshold { name, threshold: try Size.of(try (try digits).parse_digits(10)) }
  }
}

pub fn Options.limit_for(self, name: Str) -> Limit {
  claim result.window == @window
  claim (any own in @ports { own.name == name and own.threshold == result.threshold })
    or (result.threshold == @threshold and every own in @ports { own.name != name })

  own = @ports.first_where(candidate => candidate.name == name)
  Limit { threshold: own?.threshold else @threshold, window: @window }
}
