// The `invent` command.
import server/scenarios { CommandResult, read_file, run_command, start_command, write_file }
import ../main { refusal, with_tool }

test "an invented saga can be collated" with scenarios {
  with_tool(() => {
    expect run_command("invent --out saga --words 300 --copies 2") == CommandResult {}
    result = run_command("report saga/base.txt saga/copies/A.txt saga/copies/B.txt")
    expect result.exit_code == 0 and result.stdout.contains(" A B\n")
    expect read_file("saga/copies/C.txt") is none
  })
}

test "a seed gives the same saga and the same slips" with scenarios {
  with_tool(() => {
    expect run_command("invent --out saga --words 200 --copies 4 --seed 7") == CommandResult {}
    copies = ["A", "B", "C", "D"].map(name => "saga/copies/{name}.txt").join(" ")
    expect run_command("report saga/base.txt {copies}") == CommandResult {
      stdout: """
        Base: base, 204 words in 5 passages

        Copy  Words  Distance  Variants
        A       207        13         7
        B       206        11         6
        C       206        12         7
        D       198        19         9

        Passage 1
          1.9             "He"] "that" C
          1.17            "four"] omitted A B C
          after 1.18      "geese."] added "also" D
          1.23            "the"] "that daughter" D
          1.28-1.35       "Whaleness. She brought him a gold ring, and"] omitted D

        Passage 2
          2.18            "said"] "sæid" D
          2.39-2.40       "that year,"] "year, that" D

        Passage 3
          3.6             "Bergleif,"] omitted D
          3.15            "Men"] omitted A B C
          3.18-3.19       "quarrelsome, but"] "but quarrelsome," C
          3.31-3.33       "She brought him"] "brought She hym" A

        Passage 4
          after 4.1       "Now"] added "men" A
          after 4.12      "fog"] added "so it is told" A B C
          4.26            "mares"] "his" A B C

        Passage 5
          5.1-5.2         "Thorar took"] "took Thorar" A B C
          after 5.11      "Men"] added "thought" D
          5.16            "wise."] "but" D
          5.33-5.34       "they had"] "had they" D
          5.34-5.35       "had twelve"] "twelve had" B

        """,
    }
  })
}

test "nothing is invented in a folder that's in use" with scenarios {
  with_tool(() => {
    write_file("mine/copies/A.txt", "my only copy")
    expect run_command("invent --out mine") == refusal(`"mine": the folder isn't empty`)
    expect read_file("mine/copies/A.txt") == "my only copy" and read_file("mine/base.txt") is none
  })
}

test "of two runs that invent in one folder at once, just one writes" with scenarios {
  with_tool(() => {
    runs = [1, 2].map(seed => start_command("invent --out saga --words 99 --seed {seed}"))
    codes = runs.map(run => run.wait_for_exit(1m))
    expect codes == [0, 1] or codes == [1, 0]

    _ = run_command("invent --out alone --words 99 --seed {if codes[0] == 0 { 1 } else { 2 }}")
    for name in ["base.txt", "copies/A.txt", "copies/L.txt"] {
      expect read_file("saga/{name}") is some(text) and read_file("alone/{name}") == text
    }
  })
}
