// Tests of the command line, and helpers for those in scenes/. All of them run the real main on a
// simulated machine.
import server/scenarios { CommandResult, main_host, run_command, write_file }

pub fn with_tool(scene: fn()) {
  base = "Ketil rode north to the hall.\n\nThere he met the old king.\n"
  scenarios.run(main, autostart: false, files: [("base.txt", base)], scene)
}

pub fn with_edition(scene: fn()) {
  with_tool(() => {
    write_file("base.txt", "Þórr ok Ketil rode west.\n\nThey slept there.\n")
    write_file("A.txt", "thórr og Ketil rode north. They slept there.\n")
    write_file("B.txt", "Þórr ok Ketil rode North they slept long there.\n")
    write_file("rules.txt", "letters th þ\nwords ok og\n")
    write_file("reports/latest.txt", exact_report)
    scene()
  })
}

pub const exact_report = """
  Base: base, 8 words in 2 passages

  Copy  Words  Distance  Variants
  A         8         3         2
  B         9         3         2

  Passage 1
    1.1-1.2         "Þórr ok"] "thórr og" A
    1.5             "west."] "north." A
    1.5-2.1         "west. They"] "North they" B

  Passage 2
    after 2.2       "slept"] added "long" B

  """

pub const spelled_report = """
  Base: base, 8 words in 2 passages
  Ignoring capitals, punctuation and the spellings in rules

  Copy  Words  Distance  Variants
  A         8         1         1

  Passage 1
    1.5             "west."] "north." A

  """

// Writes base.txt and the copies, and reports on them all.
pub fn report_on(base: Str, copies: [(Str, Str)], options: Str = "") -> CommandResult {
  write_file("base.txt", base)
  for (name, text) in copies { write_file(name, text) }
  run_command("report {options} base.txt {copies.map(((name, _)) => name).join(" ")}")
}

pub fn refusal(message: Str) -> CommandResult {
  CommandResult { exit_code: 1, stderr: "collate: {message}\n" }
}

// Every file and folder, with what's in each file.
pub fn disk_contents() -> (Map<Text, List<u8>>, Map<Text, Bool>) {
  main_host().edit_disk(disk => (copy disk.files, copy disk.folders))
}

test "there has to be a copy, and none may be named twice" with scenarios {
  with_tool(() => {
    expect run_command("report base.txt").exit_code == 2
    twice = run_command("report base.txt a.txt a.txt")
    expect twice.exit_code == 2 and twice.stderr.contains("a copy is named twice")
  })
}

test "an option that's given twice is refused, and nothing is saved" with scenarios {
  with_edition(() => {
    write_file("words.txt", "words ok og\n")
    (name, command) = each(
      ("--spelling", "report --spelling rules.txt --spelling words.txt base.txt A.txt"),
      ("--spelling", "report --spelling=rules.txt base.txt A.txt --out new --spelling rules.txt"),
      ("--out", "report --out one.txt --out two.txt base.txt A.txt"),
      ("--loose", "report --loose --out one.txt --loose base.txt A.txt"),
      ("--loose", "report --loose base.txt A.txt --loose"),
      ("--out", "invent --out one --out two --words 9"),
      ("--words", "invent --out one --words 9 --words 9"),
      ("--copies", "invent --out one --words 9 --copies 1 --copies 2"),
      ("--seed", "invent --out one --words 9 --seed 1 --seed=2"),
    )

    before = disk_contents()
    result = run_command(command)
    expect result.exit_code == 2 and result.stdout == ""
    expect result.stderr.contains("{name} was given twice")
    expect disk_contents() == before
  })
}

test "a file that's named like an option doesn't repeat it" with scenarios {
  with_edition(() => {
    write_file("--loose", "")
    expect run_command("report --loose --out=--out -- base.txt --loose") == CommandResult {}
  })
}

test repeated_option {
  ["report", "--loose", "a", "--loose"]       => "--loose"
  ["--any-flag", "--loose", "--any-flag"]     => "--any-flag"
  ["--words", "9", "--seed", "9"]             => none
  ["report", "--loose", "--", "a", "--loose"] => none
}

test "a count has to be at least 1" with scenarios {
  with_tool(() => {
    expect run_command("invent --out saga --{each("words", "copies")} 0").exit_code == 2
  })
}

test stem {
  "copies/A.txt" => "A"
  "AM.132.txt"   => "AM.132"
  "../A"         => "A"
  "old/.draft"   => ".draft"
}
