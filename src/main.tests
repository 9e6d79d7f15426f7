// Runs the real main on a simulated network and clock, so a wait takes no time and a race can be
// repeated. The scenes that use these servers are in scenes/, by subject.
import server/scenarios { run_command }
import ./scenes/client { publish, subscribe }

with scenarios

pub fn with_options(options: [Str], scenario: fn()) {
  var settings: List<Str> = ["--listen", "127.0.0.1:8090"]
  settings.extend(options)
  scenarios.run(main, settings: settings, scenario)
}

// Runs `scenario` against a server with a pool of 40 pages, so an allowance can be up to 10.
pub fn with_server(scenario: fn()) { with_options(["--pages", "40"], scenario) }

pub fn with_small_pool(scenario: fn()) {
  with_options(["--pages", "8", "--max-allowance", "6"], scenario)
}

// Leaves "ann" with no room for another message on "news".
pub fn with_full_reader(scenario: fn()) {
  with_server(() => {
    subscribe("ann", "news 1 drop")
    publish("news", ["0"])
    scenario()
  })
}

test "an option that's out of range is named, and the broker doesn't start" {
  (option, value) = each(
    ("--pages", 0),
    ("--pages", 16_777_217),
    ("--max-allowance", 0),
    ("--max-clients", 0),
    ("--max-clients", 4097),
  )
  scenarios.run(main, autostart: false, () => {
    ended = run_command("--listen 127.0.0.1:8090 {option} {value}")
    expect ended.exit_code == 2 and ended.stdout == "" and ended.stderr.contains(option)
  })
}

test "a broker doesn't start on a port where another is listening" {
  with_options([], () => { expect run_command("--listen 127.0.0.1:8090").exit_code == 1 })
}
