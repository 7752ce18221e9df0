// Runs the real main on a simulated machine, for the tests in scenes/, which has a file for each
// rule. The scripts in test/ use real processes.
import exec { Script }
import server/scenarios { CommandResult, run_command }
import ./scenes/helpers { idle_worker }

with scenarios

// Runs a scene on a machine that has a group in the folder g.
pub fn with_group(settings: Str, scene: fn()) {
  scenarios.run(main, autostart: false, () => {
    expect run_command("init g {settings}") == CommandResult {}
    Exec.only_scripts = true
    Exec.register("worker", idle_worker)
    Exec.register("sh", Script {})
    scene()
  })
}
