// How a report names the copies, numbers the passages and quotes the words.
import server/scenarios { CommandResult, run_command, write_file }
import ../main { report_on, with_tool }

test "a copy is known by its file's name" with scenarios {
  with_tool(() => {
    write_file("old/B.txt", "Ketil rode south to the hall. There he met the old king.")
    expect run_command("report base.txt old/B.txt base.txt") == CommandResult {
      stdout: """
        Base: base, 12 words in 2 passages

        Copy  Words  Distance  Variants
        B        12         1         1
        base     12         0         0

        Passage 1
          1.3             "north"] "south" B

        """,
    }
  })
}

test "copies whose files have the same name are known by their paths" with scenarios {
  with_tool(() => {
    for path in ["old/B.txt", "new/B.txt"] { write_file(path, "") }
    output = run_command("report base.txt old/B.txt new/B.txt").stdout
    expect output.ends_with("] omitted old/B.txt new/B.txt\n")
  })
}

test "a name ends at its last dot, and a lemma of eleven words is cut short" with scenarios {
  with_tool(() => {
    write_file(
      "old/GKS.txt",
      "Ketil said \"go\" and then his two sons rode west to the assembly.\n",
    )
    write_file("GKS.1005", "Ketil said go\\ and then his two sons rode west to the assembly.\n")
    write_file("AM 132.txt", "Ketil said assembly.\n")
    write_file("AM.556a.txt", "Ketil assembly.\n")
    expect run_command("report old/GKS.txt GKS.1005 'AM 132.txt' AM.556a.txt") == CommandResult {
      stdout: """
        Base: GKS, 13 words in 1 passage

        Copy      Words  Distance  Variants
        GKS          13         1         1
        "AM 132"      3        10         1
        AM.556a       2        11         1

        Passage 1
          1.2-1.12        "said \\"go\\" and" … "west to the" (11 words)] omitted AM.556a
          1.3             "\\"go\\""] "go\\\\" GKS
          1.3-1.12        "\\"go\\" and then his two sons rode west to the"] omitted "AM 132"

        """,
    }
  })
}

test "a line ends at a line feed, a carriage return or both" with scenarios {
  with_tool(() => {
    base = "a b\rc\r\rd e\r\nf\r\n\r\ng h\u{2029}i j\r \rk l\u{2028}\u{2028}m\r"
    expect report_on(base, [("A.txt", "a b C d e F g H i J k l M\n")]) == CommandResult {
      stdout: """
        Base: base, 13 words in 5 passages

        Copy  Words  Distance  Variants
        A        13         5         5

        Passage 1
          1.3             "c"] "C" A

        Passage 2
          2.3             "f"] "F" A

        Passage 3
          3.2             "h"] "H" A

        Passage 4
          4.2             "j"] "J" A

        Passage 5
          5.3             "m"] "M" A

        """,
    }
  })
}

test "invisible characters are shown, and accents are left as they are" with scenarios {
  with_tool(() => {
    expect report_on("Ketil rode to\u{200b} the h\u{f6}ll\n", [
      ("A.txt", "\u{feff}Ke\u{ad}til rode to the h\u{f6}ll\n"),
      ("B.txt", "Ketil \u{feff}rode to\u{200b} the ho\u{308}ll\n"),
    ])
      == CommandResult {
        stdout: """
          Base: base, 5 words in 1 passage

          Copy  Words  Distance  Variants
          A         5         2         2
          B         5         2         2

          Passage 1
            1.1             "Ketil"] "Ke\\u\{ad}til" A
            1.2             "rode"] "\\u\{feff}rode" B
            1.3             "to\\u\{200b}"] "to" A
            1.5             "h\u{f6}ll"] "ho\u{308}ll" B

          """,
      }
  })
}

test "a name with an invisible letter is quoted, and capitals and stops count" with scenarios {
  with_tool(() => {
    expect report_on("Ketil rode west · and slept.\n", [
      ("A.txt", "ketil rode west and slept.\n"),
      ("B\u{3164}.txt", "Ketil rode west · and slept\n"),
    ])
      == CommandResult {
        stdout: """
          Base: base, 6 words in 1 passage

          Copy         Words  Distance  Variants
          A                5         2         2
          "B\\u\{3164}"      6         1         1

          Passage 1
            1.1             "Ketil"] "ketil" A
            1.4             "·"] omitted A
            1.6             "slept."] "slept" "B\\u\{3164}"

          """,
      }
  })
}
