// These tests run the real main on a simulated machine.
import server/scenarios { CommandResult, run_command }

fn with_tool(scene: fn()) { scenarios.run(main, autostart: false, scene) }

test "signs lists each sign with its range" with scenarios {
  legend = """
    [?  facing the wrong way       1 to 3 beats late
    [~  waving to his grandmother  4 to 6 beats late
    [#  stuck in the door          7 to 9 beats late
    [&  tying his shoelace         10 to 12 beats late
    [^  mistaken for a tree        13 to 16 beats late
    [@  giving way to a snail      17 to 24 beats late

    """
  with_tool(() => {
    expect run_command("signs") == CommandResult { stdout: legend }
    expect run_command("--help").stdout.contains("usage")
    expect run_command("juggle").exit_code == 2
  })
}
