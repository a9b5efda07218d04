// A scene is a test that runs the real main on a simulated machine. The folder scenes/ has a file
// of them for each topic, and scenes/helpers/ has what they share.
import server/scenarios { CommandResult, run_command }
import ./scenes/helpers/commands { succeed }
import ./scenes/helpers/setups { with_center }

pub fn with_machine(scene: fn()) { scenarios.run(main, autostart: false, scene) }

test "a wrong command line isn't quoted back" with scenarios {
  with_center(() => {
    _ = succeed("record --name 'Mary Napa' --everyone --lifter Ruby")
    expect run_command("c 'Mary Napa'") == CommandResult {
      exit_code: 2,
      stderr: "artkeep: unknown command in argument 2 (see --help)\n",
    }

    expect run_command("c lift 1 --Mary-Napa") == CommandResult {
      exit_code: 2,
      stderr: "artkeep: unknown option in argument 4 (see --help)\n",
    }
  })
}
