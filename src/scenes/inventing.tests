// The `invent` command.
import server/scenarios { CommandResult, read_file, run_command, start_command, write_file }
import ../main { refusal, with_tool }

test "an invented saga can be collated" with scenarios {
  with_tool(() => {
    expect run_command("invent --out saga --words 300 --copies 2") == CommandResult {}
    result = run_command("report saga/base.txt saga/copies/A.txt saga/copies/B.txt")
    expect result.exit_code == 0 and result.stdout.contains(" A B\n")
    expect read_file("saga/copies/C.txt") is none
  })
}

test "nothing is invented in a folder that's in use" with scenarios {
  with_tool(() => {
    write_file("mine/copies/A.txt", "my only copy")
    expect run_command("invent --out mine") == refusal(`"mine": the folder isn't empty`)
    expect read_file("mine/copies/A.txt") == "my only copy" and read_file("mine/base.txt") is none
  })
}

test "of two runs that invent in one folder at once, just one writes" with scenarios {
  with_tool(() => {
    runs = [1, 2].map(seed => start_command("invent --out saga --words 99 --seed {seed}"))
    codes = runs.map(run => run.wait_for_exit(1m))
    expect codes == [0, 1] or codes == [1, 0]

    _ = run_command("invent --out alone --words 99 --seed {if codes[0] == 0 { 1 } else { 2 }}")
    for name in ["base.txt", "copies/A.txt", "copies/L.txt"] {
      expect read_file("saga/{name}") is some(text) and read_file("alone/{name}") == text
    }
  })
}
