// These tests run the real main on a simulated machine.
import server/scenarios { CommandResult, read_file, run_command }
import ./record

fn with_tool(scene: fn()) { scenarios.run(main, autostart: false, scene) }

test "sample prints or saves as many records as it's asked for" with scenarios {
  with_tool(() => {
    printed = run_command("sample -n 20").stdout
    expect printed.lines().size == 20
    expect printed.lines().all(line => record.parse("{line}\n") is not none)
    expect run_command("sample -n 20 -o log") == CommandResult {}
    expect read_file("log") == printed
    expect run_command("sample -n -1").exit_code == 2
  })
}
