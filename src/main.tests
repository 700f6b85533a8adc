// These tests run the real main on a simulated machine.
import server/scenarios { CommandResult, run_command, write_file }

fn with_tool(scene: fn()) {
  base = "Ketil rode north to the hall.\n\nThere he met the old king.\n"
  scenarios.run(main, autostart: false, files: [("base.txt", base)], scene)
}

fn refusal(message: Str) -> CommandResult {
  CommandResult { exit_code: 1, stderr: "collate: {message}\n" }
}

test "the base's words and passages are counted" with scenarios {
  with_tool(() => {
    expect run_command("report base.txt") == CommandResult { stdout: "12 words in 2 passages\n" }
  })
}

test "a manuscript that can't be read is named" with scenarios {
  with_tool(() => {
    write_file("latin.txt", [0xfe, 0xe1])
    expect run_command("report lost.txt") == refusal(`"lost.txt": no such file or folder`)
    expect run_command("report latin.txt") == refusal(`"latin.txt": it isn't UTF-8 text`)
  })
}
