// Watching the driver's folder: the ports in it, lost events, and a folder that's replaced.
import file_details
import io
import unix
import server/scenarios { main_host, start_command, wait }
import ./lab {
  Run, a_is_gone, fifty_errors, load, no_ports, plug_in, set, short_run, start,
  start_past_baselines, sum_of_deltas, totals_line, unplug, with_log_level, with_machine,
  write_in_turn,
}
import ./losing_log { with_line_lost }

test "a port's own folder, or an empty one, is warned of once, and still watched" with scenarios {
  level = each("info", "warn")
  with_log_level(level, () => {
    main_host().run_function(() => io.make_folders("driver"))
    if each(true, false) {
      for file in ["breaks", "framing", "parity", "overruns", "generation"] { set(file, 0) }
    }

    var run = start()
    expect run.log_after(10ms) == no_ports
    set("parity", 500)
    expect run.log_after(10s) == ""
    plug_in("a", 7)
    expect run.log_after(1s) == if level == "info" { totals_line("baseline", "a", 7) } else { "" }

    // It's only about the start.
    unplug("a")
    expect run.log_after(5s) == a_is_gone
    main_host().run_function(() => {
      io.remove_tree("driver", durable: false)
      io.make_folders("driver", durable: false)
    })

    expect not run.log_after(5s).contains(no_ports)
  })
}

test "`no ports yet` follows the lines from the state file" with scenarios {
  with_line_lost(2, "info", () => {
    load("ttyS0", 1, 0)
    first = start_past_baselines("--state state")
    set("ttyS0/parity", 50)
    expect first.process.wait_for_exit(2s) == 3
    unplug("ttyS0", :file_by_file)
    expect short_run("--port ttyS0=10 --port b=1") == """
      {totals_line("resumed", "ttyS0", 0)}
      {fifty_errors}
      {no_ports}
      warn no such port yet port=b
      warn unreadable port=ttyS0 reason=its folder is gone
      """
  })
}

// What the driver's folder can hold. Only the first three are a port's folder.
type Item = port | empty_folder | denied_folder | plain_file | hidden_folder | link_to_port

type Items = List<Item> where it.size <= 4

test "the start says `no ports yet` exactly when there's no port's folder" (
  items: Items,
  has_saved_port: Bool,
) with scenarios {
  with_machine(() => {
    load("ttyS0", 1, 0, driver: "elsewhere")
    load("ttyS0", 1, 0)
    if has_saved_port { _ = short_run() }
    unplug("ttyS0", :file_by_file)
    for i, item in items {
      match item {
        :port => load("{i}", 1, 0)
        :empty_folder | :denied_folder => {
          mode = if item is :denied_folder { 0 } else { 0o755 }
          main_host().run_function(() => file_details.make_folder("driver/{i}", mode))
        }
        :plain_file => set("{i}", 0)
        :hidden_folder => load(".{i}", 1, 0)
        :link_to_port => {
          main_host()
            .run_function(() => file_details.make_symlink("../elsewhere/ttyS0", "driver/{i}"))
        }
      }
    }

    has_port = items.any(item => item is :port | :empty_folder | :denied_folder)
    expect short_run().count(no_ports) == if has_port { 0 } else { 1 }
  })
}

test "a port that arrives later is watched too" with scenarios {
  with_machine(() => {
    for name in ["ttyS0", "ttyS1"] { load(name, 1, 100) }
    var run = start_past_baselines()
    load("ttyUSB0", 1, 7)
    expect run.log_after(1s)
      == "info baseline port=ttyUSB0 generation=1 breaks=7 framing=7 parity=7 overruns=7"
    set("ttyUSB0/breaks", 8)
    expect run.log_after(1s) == "info delta port=ttyUSB0 counter=breaks delta=1 total=8"
  })
}

test "a hidden folder that arrives later isn't a port" with scenarios {
  with_machine(() => {
    for name in ["ttyS0", "ttyS1"] { load(name, 1, 100) }
    var run = start_past_baselines()
    load(".ttyS2", 1, 0)
    expect run.log_after(5s) == ""
  })
}

test "after lost events, every port is read again" with scenarios {
  with_machine(() => {
    for name in ["ttyS0", "ttyS1"] { load(name, 1, 100) }
    var run = start_past_baselines()

    // The watcher isn't told of these.
    main_host().edit_disk(disk => {
      disk.write_file("driver/ttyS0/breaks", "101\n")
      disk.write_file("driver/ttyS1/parity", "102\n")
    })

    expect run.log_after(5s) == ""

    main_host().run_function(() => Watch.emit(-1, :events_lost, false, 0, []))
    expect run.log_after(1s) == """
      warn events lost
      info delta port=ttyS0 counter=breaks delta=1 total=101
      info delta port=ttyS1 counter=parity delta=2 total=102
      """
  })
}

test "after lost events, a port that came or went meanwhile is noticed" with scenarios {
  with_machine(() => {
    for name in ["ttyS0", "ttyS1"] { load(name, 1, 100) }
    var run = start_past_baselines()
    main_host().edit_disk(disk => {
      disk.files.retain((path, _) => not path.contains("ttyS1"))
      disk.folders.retain((path, _) => not path.contains("ttyS1"))
      for file in ["generation", "breaks", "framing", "parity", "overruns"] {
        disk.write_file("driver/ttyS2/{file}", "7\n")
      }
    })

    expect run.log_after(5s) == ""

    main_host().run_function(() => Watch.emit(-1, :events_lost, false, 0, []))
    expect run.log_after(5s) == """
      warn events lost
      info baseline port=ttyS2 generation=7 breaks=7 framing=7 parity=7 overruns=7
      warn unreadable port=ttyS1 reason=its folder is gone
      """
  })
}

test "a reload that replaces the driver's whole folder is followed" with scenarios {
  with_machine(() => {
    for name in ["ttyS0", "ttyS1"] { load(name, 1, 100) }
    var run = start_past_baselines()
    main_host().run_function(() => io.remove_tree("driver"))
    expect run.log_after(10s) == """
      warn watch lost reason=driver: no such file or folder
      warn unreadable port=ttyS0 reason=its folder is gone
      warn unreadable port=ttyS1 reason=its folder is gone
      """
    for name in ["ttyS0", "ttyS1"] { load(name, 2, 0) }
    expect run.log_after(1s) == """
      info watching again
      info readable again port=ttyS0
      info readable again port=ttyS1
      info reload port=ttyS0 from=1 to=2
      info reload port=ttyS1 from=1 to=2
      """
    set("ttyS1/breaks", 1)
    expect run.log_after(150ms) == "info delta port=ttyS1 counter=breaks delta=1 total=1"
  })
}

test "a link to the driver's folder is followed when it's pointed at a new load" with scenarios {
  with_machine(() => {
    for generation in 1..=2 { load("ttyS0", generation, 0, driver: "load{generation}") }
    main_host().run_function(() => file_details.make_symlink("load1", "driver"))
    var run = start()
    _ = run.log_after(5s)
    main_host().run_function(() => {
      file_details.make_symlink("load2", "next")
      io.rename("next", "driver")
    })

    expect run.log_after(2s) == """
      warn watch lost reason=its path leads to another folder now
      info watching again
      info reload port=ttyS0 from=1 to=2
      """
    main_host().write_file("load2/ttyS0/parity", "50\n")
    expect run.log_after(150ms) == """
      info delta port=ttyS0 counter=parity delta=50 total=50
      warn over threshold port=ttyS0 window=60s threshold=10 errors=50
      """
  })
}

// The ways in which lab/current/driver can come to be another folder. `current` is a link.
type Replacement = remove_folder | move_folder | repoint_link | move_target | move_parent

fn replace_driver(how: Replacement, generation: Int) {
  main_host().run_function(() => {
    match how {
      :remove_folder => io.remove_tree("lab/current/driver", durable: false)
      :move_folder => io.rename("lab/current/driver", "old{generation}", durable: false)
      :repoint_link => io.remove("lab/current", durable: false)
      :move_target => io.rename("lab/load{generation - 1}", "old{generation}", durable: false)
      :move_parent => io.rename("lab", "old{generation}", durable: false)
    }
  })

  link_new_driver(generation)
}

fn link_new_driver(generation: Int) {
  load("ttyS0", generation, 0, driver: "lab/load{generation}/driver")
  main_host().run_function(() => {
    io.remove("lab/current", durable: false)
    file_details.make_symlink_below(io.Folder.open_to_edit("lab"), "current", "load{generation}")
  })
}

test "errors are logged from whichever folder the path leads to, however it came to"
    with scenarios {
  with_machine(() => {
    link_new_driver(1)
    var run = Run { process: start_command("lab/current/driver") }
    _ = run.log_after(5s)
    for generation in 2..=3 {
      replace_driver(each(Replacement.all), generation)
      parity = "lab/load{generation}/driver/ttyS0/parity"
      wait(each(0ms, 600ms))
      main_host().write_file(parity, "3\n")
      expect sum_of_deltas(run.log_after(1500ms)) == 3

      // By now it's woken by the new folder's changes.
      main_host().write_file(parity, "5\n")
      expect run.log_after(150ms) == "info delta port=ttyS0 counter=parity delta=2 total=5"
    }
  })
}

test "the ports are polled while the system is out of watches" with scenarios {
  with_machine(() => {
    for name in ["ttyS0", "ttyS1"] { load(name, 1, 100) }
    var run = start_past_baselines()
    main_host().edit_disk(disk => { disk.max_watches = 3 })
    load("ttyS2", 1, 0)
    expect run.log_after(1s) == """
      warn watch lost reason=driver: too many files are open
      info baseline port=ttyS2 generation=1 breaks=0 framing=0 parity=0 overruns=0
      """
    set("ttyS0/breaks", 101)
    load("ttyS3", 1, 0)
    expect run.log_after(1s) == """
      info delta port=ttyS0 counter=breaks delta=1 total=101
      info baseline port=ttyS3 generation=1 breaks=0 framing=0 parity=0 overruns=0
      """
    main_host().edit_disk(disk => { disk.max_watches = none })
    expect run.log_after(1s) == "info watching again"
  })
}

test "growth isn't kept waiting for a poll, when the watch is lost" with scenarios {
  with_machine(() => {
    for name in ["ttyS0", "ttyS1"] { load(name, 1, 100) }
    var run = start_past_baselines()
    write_in_turn([("breaks", 101)])
    main_host().run_function(() => io.remove_tree("driver", durable: false))
    expect run.log_after(120ms).ends_with("info delta port=ttyS0 counter=breaks delta=1 total=101")
  })
}
