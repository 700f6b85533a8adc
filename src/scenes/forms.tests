// Reports by regular forms, with `--loose` or `--spelling`.
import server/scenarios { CommandResult, run_command, write_file }
import ../main { refusal, report_on, spelled_report, with_edition, with_tool }

test "--loose looks past capitals and punctuation, and gives each spelling of a reading"
    with scenarios {
  with_tool(() => {
    base = "Ketil rode west, to the höll.\n\n\"Strasse,\" he said; and he went home.\n"
    copies: List<(Str, Str)> = [
      ("A.txt", "ketil rode North to the ho\u{308}ll straße he said and then he went home\n"),
      ("B.txt", "KE\u{ad}TIL rode east. To the höll! Strasse he said, and Then, he went\n"),
      ("C.txt", "Ketil rode north, to the holl. Strasse he said and then he went\n"),
      ("D.txt", "Ketil rode North to the höll Strasse he said and so he went ho-me\n"),
    ]

    expect report_on(base, copies, "--loose") == CommandResult {
      stdout: """
        Base: base, 13 words in 2 passages
        Ignoring capitals and punctuation

        Copy  Words  Distance  Variants
        A        14         2         2
        B        13         3         3
        C        13         4         4
        D        14         2         2

        Passage 1
          1.3             "west,"] "North" A D = "north," C; "east." B
          1.6             "höll."] "holl." C

        Passage 2
          after 2.4       "and"] added "then" A C = "Then," B; added "so" D
          2.7             "home."] omitted B C

        """,
    }
  })
}

test "marks count in places and numbers of words, and play no part in aligning" with scenarios {
  with_tool(() => {
    base = "¶ Ketil rode west · and there · he slept ·\n\n* * *\n\n¶ Then he woke ·\n"
    copies: List<(Str, Str)> = [
      ("A.txt", "Now — Ketil rode west and there he slept · long · Then he woke\n"),
      ("B.txt", "Ketil rode · east · but here · he slept then he woke\n"),
      ("C.txt", "Ketil rode east but here he slept ... he woke\n"),
      ("D.txt", "· · ·\n"),
    ]

    expect report_on(base, copies, "--loose") == CommandResult {
      stdout: """
        Base: base, 19 words in 3 passages
        Ignoring capitals and punctuation

        Copy  Words  Distance  Variants
        A        15         2         2
        B        13         3         1
        C        10         4         2
        D         3        10         1

        Before the first passage
          start           added "Now" A

        Passage 1
          1.2-3.4         "Ketil rode west" … "Then he woke" (17 words)] omitted D
          1.4-1.7         "west · and there"] "east · but here" B = "east but here" C
          after 1.10      "slept"] added "long" A

        Passage 3
          3.2             "Then"] omitted C

        """,
    }
  })
}

test "a copy with the base's regular forms agrees with it" with scenarios {
  with_tool(() => {
    base = "Ketil rode west.\n"
    copies: List<(Str, Str)> = [("A.txt", "ketil · rode, WEST\n")]

    expect report_on(base, copies, "--loose") == CommandResult {
      stdout: """
        Base: base, 3 words in 1 passage
        Ignoring capitals and punctuation

        Copy  Words  Distance  Variants
        A         4         0         0

        Every copy agrees with the base.

        """,
    }
  })
}

test "--spelling adds the editor's letters and words" with scenarios {
  with_tool(() => {
    write_file(
      "norse.txt",
      "# Whole words\nwords OK og\nwords Þórr Tor\n\nletters th Þ ð\r\nletters ok ⁊\rletters k c\nletters d t\nletters l ll\n",
    )
    base = "Þórr ok Ketill kom við skóg ok allt var gott.\n"
    copies: List<(Str, Str)> = [
      ("A.txt", "thórr ⁊ cetil com vith scóg og ald var godd\n"),
      ("B.txt", "Dor oc Ketill fór við skók & alllt var gott\n"),
      ("C.txt", "Þórr og Ketill Fór, viþ scóc ok allt war gott\n"),
    ]

    expect report_on(base, copies, "--spelling norse.txt") == CommandResult {
      stdout: """
        Base: base, 10 words in 1 passage
        Ignoring capitals, punctuation and the spellings in norse

        Copy  Words  Distance  Variants
        A        10         0         0
        B        10         4         2
        C        10         3         3

        Passage 1
          1.4             "kom"] "fór" B = "Fór," C
          1.6             "skóg"] "scóc" C
          1.6-1.8         "skóg ok allt"] "skók & alllt" B
          1.9             "var"] "war" C

        """,
    }
  })
}

test "a letters line can miss an accented letter, and an unreadable word is a mark" with scenarios {
  with_tool(() => {
    write_file("rules.txt", "letters o ǫ\n")
    copies: List<(Str, Str)> = [
      ("A.txt", "Ketil f\u{1eb}\u{301}r til hǫfs […] haust.\n"),
      ("B.txt", "Ketil fór til hofs haust.\n"),
    ]

    expect report_on("Ketil fór til hofs um haust.\n", copies, "--spelling rules.txt")
      == CommandResult {
        stdout: """
          Base: base, 6 words in 1 passage
          Ignoring capitals, punctuation and the spellings in rules

          Copy  Words  Distance  Variants
          A         6         2         2
          B         5         1         1

          Passage 1
            1.2             "fór"] "f\u{1eb}\u{301}r" A
            1.5             "um"] omitted A B

          """,
      }
  })
}

test "a long gap is split by regular forms" with scenarios {
  with_tool(() => {
    write_file("rules.txt", "letters th þ\n")
    base = "There was a man named Ketil who lived at Ness by the sea. He had two sons and a daughter, and all of them were promising.\n\nOne autumn Ketil rode west to the assembly with twelve men and took a sword from his father.\n\nNothing more happened there during that long winter, but when spring came the ice broke, and every ship in the firth was made ready for sea again.\n"
    copies: List<(Str, Str)> = [
      (
        "F.txt",
        "one autumn ketil · rode west · to þe assembly wiþ ten men and took a sword from his faþer\n",
      ),
    ]

    expect report_on(base, copies, "--spelling rules.txt") == CommandResult {
      stdout: """
        Base: base, 71 words in 3 passages
        Ignoring capitals, punctuation and the spellings in rules

        Copy  Words  Distance  Variants
        F        20        54         3

        Passage 1
          1.1-1.26        "There was a" … "them were promising." (26 words)] omitted F

        Passage 2
          2.10            "twelve"] "ten" F

        Passage 3
          3.1-3.27        "Nothing more happened" … "for sea again." (27 words)] omitted F

        """,
    }
  })
}

test "a line at fault in the spelling file is named, and there's no report" with scenarios {
  with_tool(() => {
    write_file("rules.txt", "letters th þ\n# and eth\nletters Þ ð\n")
    expect report_on("Þórr\n", [("A.txt", "Thórr\n")], "--spelling rules.txt")
      == refusal("rules.txt: line 3: a spelling is on an earlier line of the same kind")

    write_file("rules.txt", "\nwords ok og &\n")
    expect report_on("ok\n", [("A.txt", "og\n")], "--spelling rules.txt")
      == refusal("rules.txt: line 2: a spelling comes to nothing")
  })
}

test "a remark in the spelling file hides no variant, and makes none" with scenarios {
  with_tool(() => {
    write_file(
      "rules.txt",
      "letters th þ ð # thorn and eth\nwords ok og\t#the same word\nletters k c#h\n",
    )
    copies: List<(Str, Str)> = [("A.txt", "C#hetil thorn his teeþ og that\n")]
    expect report_on("Ketil and his teeth ok þat\n", copies, "--spelling rules.txt")
      == CommandResult {
        stdout: """
          Base: base, 6 words in 1 passage
          Ignoring capitals, punctuation and the spellings in rules

          Copy  Words  Distance  Variants
          A         6         1         1

          Passage 1
            1.2             "and"] "thorn" A

          """,
      }
  })
}

test "a remark doesn't count toward a line's two spellings" with scenarios {
  with_tool(() => {
    write_file("rules.txt", "words ok og\nletters th # þ\n")
    expect report_on("þat\n", [("A.txt", "that\n")], "--spelling rules.txt")
      == refusal("rules.txt: line 2: expected letters or words, and then two or more spellings")
  })
}

test "U+2029 ends a line of the spelling file" with scenarios {
  with_edition(() => {
    write_file("rules.txt", "letters th þ\u{2029}words ok og\n")
    expect run_command("report --spelling rules.txt base.txt A.txt")
      == CommandResult { stdout: spelled_report }
  })
}

test "the spelling file is read first, wherever it's named" with scenarios {
  with_tool(() => {
    command = "report lost.txt gone.txt --spelling rules.txt"
    expect run_command(command) == refusal(`"rules.txt": no such file or folder`)
    write_file("rules.txt", concat(["# ", [0xfe]]))
    expect run_command(command) == refusal(`"rules.txt": it isn't UTF-8 text`)
    write_file("rules.txt", "th þ")
    expect run_command(command)
      == refusal("rules.txt: line 1: expected letters or words, and then two or more spellings")
  })
}

test "the spelling file is named as the base is, and may be empty or go with --loose"
    with scenarios {
  with_tool(() => {
    write_file("old/a;b.txt", "")
    output = run_command("report --loose --spelling old/a;b.txt base.txt base.txt").stdout
    expect output.lines()[1] == `Ignoring capitals, punctuation and the spellings in "a;b"`
  })
}
