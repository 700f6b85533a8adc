// These tests run the real main on a simulated machine.
import file_details
import sim
import system { Disk, Fs }
import tasks
import unix { FileControl, FileInfo }
import server/scenarios {
  CommandResult, check_all_or_nothing, check_concurrent, main_host, read_file, run_command,
  start_command, write_file,
}

fn with_tool(scene: fn()) {
  base = "Ketil rode north to the hall.\n\nThere he met the old king.\n"
  scenarios.run(main, autostart: false, files: [("base.txt", base)], scene)
}

fn refusal(message: Str) -> CommandResult {
  CommandResult { exit_code: 1, stderr: "collate: {message}\n" }
}

test "a copy is known by its file's name" with scenarios {
  with_tool(() => {
    write_file("old/B.txt", "Ketil rode south to the hall. There he met the old king.")
    expect run_command("report base.txt old/B.txt base.txt") == CommandResult {
      stdout: """
        Base: base, 12 words in 2 passages

        Copy  Words  Distance  Variants
        B        12         1         1
        base     12         0         0

        Passage 1
          1.3             "north"] "south" B

        """,
    }
  })
}

test "copies whose files have the same name are known by their paths" with scenarios {
  with_tool(() => {
    for path in ["old/B.txt", "new/B.txt"] { write_file(path, "") }
    output = run_command("report base.txt old/B.txt new/B.txt").stdout
    expect output.ends_with("] omitted old/B.txt new/B.txt\n")
  })
}

test "there has to be a copy, and none may be named twice" with scenarios {
  with_tool(() => {
    expect run_command("report base.txt").exit_code == 2
    twice = run_command("report base.txt a.txt a.txt")
    expect twice.exit_code == 2 and twice.stderr.contains("a copy is named twice")
  })
}

test "a manuscript that can't be read is named" with scenarios {
  with_tool(() => {
    write_file("latin.txt", [0xfe, 0xe1])
    command = each("report", "report --loose")
    expect run_command("{command} lost.txt base.txt")
      == refusal(`"lost.txt": no such file or folder`)
    expect run_command("{command} base.txt latin.txt")
      == refusal(`"latin.txt": it isn't UTF-8 text`)
    expect run_command("{command} latin.txt base.txt")
      == refusal(`"latin.txt": it isn't UTF-8 text`)
  })
}

test "of several copies that can't be read, the first is named" with scenarios {
  with_tool(() => {
    write_file("latin.txt", concat(["word ".repeat(20_000), [0xfe]]))
    expect run_command("report {each("", "--loose")} base.txt base.txt latin.txt lost.txt")
      == refusal(`"latin.txt": it isn't UTF-8 text`)
  })
}

// The two halves are read in different pieces.
fn halves(first: Str, second: Str) -> Text {
  "Ketil {first} north to the hall.{" ".repeat(70_000)}There he met the {second} king."
}

// Some tools put a file's modification time back after they've edited it.
fn write_keeping_time(name: Str, text: Str) {
  main_host().edit_disk(disk => {
    with Fs, Disk, FileInfo, FileControl = edit disk {
      had = file_details.metadata("./{name}", true) else panic("the file is there")
      Fs.write_file(name, text)
      file_details.set_times("./{name}", had.modified, had.accessed)
    }
  })
}

test "a manuscript that changes while it's read is never a mix of its versions" with scenarios {
  with_tool(() => {
    write_file("A.txt", "Ketil sailed north.")
    command = "report {each("", "--loose")} base.txt A.txt"
    (name, keeps_time) = (each("base.txt", "A.txt"), each(false, true))
    before = halves("rowed", "grey")
    after: Text = each(halves("raced", "dead"), halves("ran", "very old"), "Ketil")
    reports = [after, before].map(text => {
      write_file(name, text)
      run_command(command)
    })

    var seen = Set<Int>()
    for operation in 1..=20 {
      write_file(name, before)
      (result, change) = sim.pause_at_file_operation(
        operation,
        1m,
        () => run_command(command),
        _ => if keeps_time { write_keeping_time(name, after) } else { write_file(name, after) },
      )

      expect result.exit_code == 0 and reports.has(result)
      seen.add(Int(result == reports[0]))
      if operation == 20 { expect change is none }  // So the file changed before each operation.
    }

    expect seen.size == 2
  })
}

test "a copy that's edited to the same size and time isn't a mix of its versions" with scenarios {
  with_tool(() => {
    write_file("A.txt", halves("rowed", "grey"))
    (result, _) = sim.pause_at_file_operation(
      each(1..=20),
      1m,
      () => run_command("report base.txt A.txt"),
      _ => write_keeping_time("A.txt", halves("raced", "dead")),
    )

    expect result.exit_code == 0
    expect result.stdout.contains("rowed") == result.stdout.contains("grey")
  })
}

// Writes base.txt and the copies, and reports on them all.
fn report_on(base: Str, copies: [(Str, Str)], options: Str = "") -> CommandResult {
  write_file("base.txt", base)
  for (name, text) in copies { write_file(name, text) }
  run_command("report {options} base.txt {copies.map(((name, _)) => name).join(" ")}")
}

test "a line ends at a line feed, a carriage return or both" with scenarios {
  with_tool(() => {
    base = "a b\rc\r\rd e\r\nf\r\n\r\ng h\u{2029}i j\r \rk l\u{2028}\u{2028}m\r"
    expect report_on(base, [("A.txt", "a b C d e F g H i J k l M\n")]) == CommandResult {
      stdout: """
        Base: base, 13 words in 5 passages

        Copy  Words  Distance  Variants
        A        13         5         5

        Passage 1
          1.3             "c"] "C" A

        Passage 2
          2.3             "f"] "F" A

        Passage 3
          3.2             "h"] "H" A

        Passage 4
          4.2             "j"] "J" A

        Passage 5
          5.3             "m"] "M" A

        """,
    }
  })
}

test "invisible characters are shown, and accents are left as they are" with scenarios {
  with_tool(() => {
    expect report_on("Ketil rode to\u{200b} the h\u{f6}ll\n", [
      ("A.txt", "\u{feff}Ke\u{ad}til rode to the h\u{f6}ll\n"),
      ("B.txt", "Ketil \u{feff}rode to\u{200b} the ho\u{308}ll\n"),
    ])
      == CommandResult {
        stdout: """
          Base: base, 5 words in 1 passage

          Copy  Words  Distance  Variants
          A         5         2         2
          B         5         2         2

          Passage 1
            1.1             "Ketil"] "Ke\\u\{ad}til" A
            1.2             "rode"] "\\u\{feff}rode" B
            1.3             "to\\u\{200b}"] "to" A
            1.5             "h\u{f6}ll"] "ho\u{308}ll" B

          """,
      }
  })
}

test "a name with an invisible letter is quoted, and capitals and stops count" with scenarios {
  with_tool(() => {
    expect report_on("Ketil rode west · and slept.\n", [
      ("A.txt", "ketil rode west and slept.\n"),
      ("B\u{3164}.txt", "Ketil rode west · and slept\n"),
    ])
      == CommandResult {
        stdout: """
          Base: base, 6 words in 1 passage

          Copy         Words  Distance  Variants
          A                5         2         2
          "B\\u\{3164}"      6         1         1

          Passage 1
            1.1             "Ketil"] "ketil" A
            1.4             "·"] omitted A
            1.6             "slept."] "slept" "B\\u\{3164}"

          """,
      }
  })
}

const opening = "There was a man named Ketil who lived at Ness by the sea. "
  + "He had two sons and a daughter, and all of them were promising."

const ride =
  "One autumn Ketil rode west to the assembly with twelve men and took a sword from his father."

const winter = "Snow fell early in that year, so the roads were hard going. "
  + "Nobody came back before Yule, and then there was little news to tell at home."

const short_saga = "{opening}\n\n{ride}\n\n{winter}\n"

test "a fragment's slip is listed, and its gaps are shared like any others" with scenarios {
  with_tool(() => {
    expect report_on(short_saga, [
      ("F.txt", "{ride.replace("twelve", "ten")}\n"),
      ("A.txt", "{ride}\n\n{winter}\n"),
    ])
      == CommandResult {
        stdout: """
          Base: base, 71 words in 3 passages

          Copy  Words  Distance  Variants
          F        18        54         3
          A        45        26         1

          Passage 1
            1.1-1.26        "There was a" … "them were promising." (26 words)] omitted F A

          Passage 2
            2.10            "twelve"] "ten" F

          Passage 3
            3.1-3.27        "Snow fell early" … "tell at home." (27 words)] omitted F

          """,
      }
  })
}

test "eight words in a row split a gap, and seven don't" with scenarios {
  with_tool(() => {
    expect report_on(short_saga, [
      ("seven.txt", "One autumn Ketil rode west to the\n"),
      ("eight.txt", "One autumn Ketil rode west to the assembly\n"),
    ])
      == CommandResult {
        stdout: """
          Base: base, 71 words in 3 passages

          Copy   Words  Distance  Variants
          seven      7        64         1
          eight      8        63         2

          Passage 1
            1.1-1.26        "There was a" … "them were promising." (26 words)] omitted eight
            1.1-3.27        "There was a" … "tell at home." (71 words)] "One autumn Ketil rode west to the" seven

          Passage 2
            2.9-3.27        "with twelve men" … "tell at home." (37 words)] omitted eight

          """,
      }
  })
}

fn filler(letter: Str, count: Int) -> Text {
  List.filled_by(count, at => "{letter}{at + 1}").join(" ")
}

test "a formula that recurs is put where it leaves the smallest gap on one side" with scenarios {
  with_tool(() => {
    exit = "and now he is out of the saga"
    lull = "nothing more happened there during that long winter"
    base = "{filler("a", 25)}\n\n{exit}\n\nb1\n\n{lull}\n\n{filler("c", 10)}\n\n{lull}\n\n"
      + "{filler("d", 5)}\n\n{exit}\n\n{filler("e", 21)}\n"
    expect report_on(base, [("F.txt", "{exit}\n"), ("G.txt", "{lull}\n")]) == CommandResult {
      stdout: """
        Base: base, 94 words in 9 passages

        Copy  Words  Distance  Variants
        F         8        86         2
        G         8        86         2

        Passage 1
          1.1-3.1         "a1 a2 a3" … "the saga b1" (34 words)] omitted G
          1.1-7.5         "a1 a2 a3" … "d3 d4 d5" (65 words)] omitted F

        Passage 5
          5.1-9.21        "c1 c2 c3" … "e19 e20 e21" (52 words)] omitted G

        Passage 9
          9.1-9.21        "e1 e2 e3" … "e19 e20 e21" (21 words)] omitted F

        """,
    }
  })
}

test "a long addition is split too, if the base is the fragment" with scenarios {
  with_tool(() => {
    expect report_on("{ride}\n", [("A.txt", short_saga.replace("twelve", "ten"))])
      == CommandResult {
        stdout: """
          Base: base, 18 words in 1 passage

          Copy  Words  Distance  Variants
          A        71        54         3

          Before the first passage
            start           added "There was a man named Ketil who lived at Ness by the sea. He had two sons and a daughter, and all of them were promising." A

          Passage 1
            1.10            "twelve"] "ten" A
            after 1.18      "father."] added "Snow fell early in that year, so the roads were hard going. Nobody came back before Yule, and then there was little news to tell at home." A

          """,
      }
  })
}

test "one file may be two copies, and only a whole reading is shared" with scenarios {
  with_tool(() => {
    text = "{opening}\n\n{ride}\n"
    expect report_on(short_saga, [
      ("A.txt", text),
      ("./A.txt", text),
      ("B.txt", text.replace("father", "uncle")),
    ])
      == CommandResult {
        stdout: """
          Base: base, 71 words in 3 passages

          Copy     Words  Distance  Variants
          A.txt       44        27         1
          ./A.txt     44        27         1
          B.txt       44        28         1

          Passage 2
            2.18-3.27       "father. Snow fell" … "tell at home." (28 words)] "uncle." B.txt

          Passage 3
            3.1-3.27        "Snow fell early" … "tell at home." (27 words)] omitted A.txt ./A.txt

          """,
      }
  })
}

test "a leaf of the invented saga has its slip listed" with scenarios {
  with_tool(() => {
    _ = run_command("invent --out saga --copies 1")
    base = read_file("saga/base.txt") else panic("it was invented")
    var leaf = base.split_text("\n\n").list()[99].words().list()
    expect leaf.size == 40 and leaf[9] == "a"
    leaf[9] = "the"

    entries = report_on(base, [("X.txt", leaf.join(" "))]).stdout
      .lines()
      .filter(line => line.starts_with("  "))
    expect entries.size == 3
    expect entries[0].starts_with("  1.1-99.33 ") and entries[0].ends_with("] omitted X")
    expect entries[1] == `  100.10          "a"] "the" X`
    expect entries[2].starts_with("  101.1-1196.44 ") and entries[2].ends_with("] omitted X")
  })
}

test "a leaf of the invented saga is no witness to its opening" with scenarios {
  with_tool(() => {
    _ = run_command("invent --out saga --copies 1")
    base = read_file("saga/base.txt") else panic("it was invented")
    leaf = base.words().list()[9904..9944].join(" ")

    entries = report_on(base, [("L.txt", leaf)], each("", "--loose")).stdout
      .lines()
      .filter(line => line.starts_with("  "))
    expect entries.size == 2
    expect entries[0].starts_with("  1.1-237.40 ") and entries[0].ends_with("] omitted L")
    expect entries[1].starts_with("  238.36-1196.44 ") and entries[1].ends_with("] omitted L")
  })
}

test "a long gap that's near the start or the end reaches it" with scenarios {
  with_tool(() => {
    first = "Ketil and his two sons took their horses and rode home."
    death = "Then he fell, and that was his death, as the old men tell it."
    base = "{first}\n\n{filler("a", 25)}\n\n{death}\n\n{filler("b", 25)}\n\nSo all went home.\n"
    expect report_on(base, [
      ("E.txt", "{first}\n"),
      ("L.txt", "and that was his death, as the old men tell it.\n"),
      ("S.txt", "and sons was his death, as the old men tell it.\n"),
      ("O.txt", "Ketil and his {death} {filler("b", 25)} So all went home.\n"),
    ])
      == CommandResult {
        stdout: """
          Base: base, 79 words in 5 passages

          Copy  Words  Distance  Variants
          E        11        68         1
          L        11        68         2
          S        11        68         2
          O        46        33         1

          Passage 1
            1.1-3.3         "Ketil and his" … "Then he fell," (39 words)] omitted L
            1.1-3.5         "Ketil and his" … "fell, and that" (41 words)] "and sons" S
            1.4-2.25        "two sons took" … "a23 a24 a25" (33 words)] omitted O

          Passage 2
            2.1-5.4         "a1 a2 a3" … "all went home." (68 words)] omitted E

          Passage 4
            4.1-5.4         "b1 b2 b3" … "all went home." (29 words)] omitted L S

          """,
      }
  })
}

test "a long gap reaches back over seven words, and not over eight" with scenarios {
  with_tool(() => {
    expect report_on("{filler("w", 8)} {filler("a", 25)} {filler("b", 10)}\n", [
      ("seven.txt", "w1 w2 X w4 w5 w6 w7 {filler("b", 10)}\n"),
      ("eight.txt", "w1 w2 X w4 w5 w6 w7 w8 {filler("b", 10)}\n"),
    ])
      == CommandResult {
        stdout: """
          Base: base, 43 words in 1 passage

          Copy   Words  Distance  Variants
          seven     17        27         1
          eight     18        26         2

          Passage 1
            1.3             "w3"] "X" eight
            1.3-1.33        "w3 w4 w5" … "a23 a24 a25" (31 words)] "X w4 w5 w6 w7" seven
            1.9-1.33        "a1 a2 a3" … "a23 a24 a25" (25 words)] omitted eight

          """,
      }
  })
}

test "--loose looks past capitals and punctuation, and gives each spelling of a reading"
    with scenarios {
  with_tool(() => {
    base = "Ketil rode west, to the höll.\n\n\"Strasse,\" he said; and he went home.\n"
    copies: List<(Str, Str)> = [
      ("A.txt", "ketil rode North to the ho\u{308}ll straße he said and then he went home\n"),
      ("B.txt", "KE\u{ad}TIL rode east. To the höll! Strasse he said, and Then, he went\n"),
      ("C.txt", "Ketil rode north, to the holl. Strasse he said and then he went\n"),
      ("D.txt", "Ketil rode North to the höll Strasse he said and so he went ho-me\n"),
    ]

    expect report_on(base, copies, "--loose") == CommandResult {
      stdout: """
        Base: base, 13 words in 2 passages
        Ignoring capitals and punctuation

        Copy  Words  Distance  Variants
        A        14         2         2
        B        13         3         3
        C        13         4         4
        D        14         2         2

        Passage 1
          1.3             "west,"] "North" A D = "north," C; "east." B
          1.6             "höll."] "holl." C

        Passage 2
          after 2.4       "and"] added "then" A C = "Then," B; added "so" D
          2.7             "home."] omitted B C

        """,
    }
  })
}

test "marks count in places and numbers of words, and play no part in aligning" with scenarios {
  with_tool(() => {
    base = "¶ Ketil rode west · and there · he slept ·\n\n* * *\n\n¶ Then he woke ·\n"
    copies: List<(Str, Str)> = [
      ("A.txt", "Now — Ketil rode west and there he slept · long · Then he woke\n"),
      ("B.txt", "Ketil rode · east · but here · he slept then he woke\n"),
      ("C.txt", "Ketil rode east but here he slept ... he woke\n"),
      ("D.txt", "· · ·\n"),
    ]

    expect report_on(base, copies, "--loose") == CommandResult {
      stdout: """
        Base: base, 19 words in 3 passages
        Ignoring capitals and punctuation

        Copy  Words  Distance  Variants
        A        15         2         2
        B        13         3         1
        C        10         4         2
        D         3        10         1

        Before the first passage
          start           added "Now" A

        Passage 1
          1.2-3.4         "Ketil rode west" … "Then he woke" (17 words)] omitted D
          1.4-1.7         "west · and there"] "east · but here" B = "east but here" C
          after 1.10      "slept"] added "long" A

        Passage 3
          3.2             "Then"] omitted C

        """,
    }
  })
}

test "a copy with the base's regular forms agrees with it" with scenarios {
  with_tool(() => {
    base = "Ketil rode west.\n"
    copies: List<(Str, Str)> = [("A.txt", "ketil · rode, WEST\n")]

    expect report_on(base, copies, "--loose") == CommandResult {
      stdout: """
        Base: base, 3 words in 1 passage
        Ignoring capitals and punctuation

        Copy  Words  Distance  Variants
        A         4         0         0

        Every copy agrees with the base.

        """,
    }
  })
}

test "--spelling adds the editor's letters and words" with scenarios {
  with_tool(() => {
    write_file(
      "norse.txt",
      "# Whole words\nwords OK og\nwords Þórr Tor\n\nletters th Þ ð\r\nletters ok ⁊\rletters k c\nletters d t\nletters l ll\n",
    )
    base = "Þórr ok Ketill kom við skóg ok allt var gott.\n"
    copies: List<(Str, Str)> = [
      ("A.txt", "thórr ⁊ cetil com vith scóg og ald var godd\n"),
      ("B.txt", "Dor oc Ketill fór við skók & alllt var gott\n"),
      ("C.txt", "Þórr og Ketill Fór, viþ scóc ok allt war gott\n"),
    ]

    expect report_on(base, copies, "--spelling norse.txt") == CommandResult {
      stdout: """
        Base: base, 10 words in 1 passage
        Ignoring capitals, punctuation and the spellings in norse

        Copy  Words  Distance  Variants
        A        10         0         0
        B        10         4         2
        C        10         3         3

        Passage 1
          1.4             "kom"] "fór" B = "Fór," C
          1.6             "skóg"] "scóc" C
          1.6-1.8         "skóg ok allt"] "skók & alllt" B
          1.9             "var"] "war" C

        """,
    }
  })
}

test "a long gap is split by regular forms" with scenarios {
  with_tool(() => {
    write_file("rules.txt", "letters th þ\n")
    base = "There was a man named Ketil who lived at Ness by the sea. He had two sons and a daughter, and all of them were promising.\n\nOne autumn Ketil rode west to the assembly with twelve men and took a sword from his father.\n\nNothing more happened there during that long winter, but when spring came the ice broke, and every ship in the firth was made ready for sea again.\n"
    copies: List<(Str, Str)> = [
      (
        "F.txt",
        "one autumn ketil · rode west · to þe assembly wiþ ten men and took a sword from his faþer\n",
      ),
    ]

    expect report_on(base, copies, "--spelling rules.txt") == CommandResult {
      stdout: """
        Base: base, 71 words in 3 passages
        Ignoring capitals, punctuation and the spellings in rules

        Copy  Words  Distance  Variants
        F        20        54         3

        Passage 1
          1.1-1.26        "There was a" … "them were promising." (26 words)] omitted F

        Passage 2
          2.10            "twelve"] "ten" F

        Passage 3
          3.1-3.27        "Nothing more happened" … "for sea again." (27 words)] omitted F

        """,
    }
  })
}

test "a line at fault in the spelling file is named, and there's no report" with scenarios {
  with_tool(() => {
    write_file("rules.txt", "letters th þ\n# and eth\nletters Þ ð\n")
    expect report_on("Þórr\n", [("A.txt", "Thórr\n")], "--spelling rules.txt")
      == refusal("rules.txt: line 3: a spelling is on an earlier line of the same kind")

    write_file("rules.txt", "\nwords ok og &\n")
    expect report_on("ok\n", [("A.txt", "og\n")], "--spelling rules.txt")
      == refusal("rules.txt: line 2: a spelling comes to nothing")
  })
}

test "a remark in the spelling file hides no variant, and makes none" with scenarios {
  with_tool(() => {
    write_file(
      "rules.txt",
      "letters th þ ð # thorn and eth\nwords ok og\t#the same word\nletters k c#h\n",
    )
    copies: List<(Str, Str)> = [("A.txt", "C#hetil thorn his teeþ og that\n")]
    expect report_on("Ketil and his teeth ok þat\n", copies, "--spelling rules.txt")
      == CommandResult {
        stdout: """
          Base: base, 6 words in 1 passage
          Ignoring capitals, punctuation and the spellings in rules

          Copy  Words  Distance  Variants
          A         6         1         1

          Passage 1
            1.2             "and"] "thorn" A

          """,
      }
  })
}

test "a remark doesn't count toward a line's two spellings" with scenarios {
  with_tool(() => {
    write_file("rules.txt", "words ok og\nletters th # þ\n")
    expect report_on("þat\n", [("A.txt", "that\n")], "--spelling rules.txt")
      == refusal("rules.txt: line 2: expected letters or words, and then two or more spellings")
  })
}

test "the spelling file is read first, wherever it's named" with scenarios {
  with_tool(() => {
    command = "report lost.txt gone.txt --spelling rules.txt"
    expect run_command(command) == refusal(`"rules.txt": no such file or folder`)
    write_file("rules.txt", concat(["# ", [0xfe]]))
    expect run_command(command) == refusal(`"rules.txt": it isn't UTF-8 text`)
    write_file("rules.txt", "th þ")
    expect run_command(command)
      == refusal("rules.txt: line 1: expected letters or words, and then two or more spellings")
  })
}

test "the spelling file is named as the base is, and may be empty or go with --loose"
    with scenarios {
  with_tool(() => {
    write_file("old/a;b.txt", "")
    output = run_command("report --loose --spelling old/a;b.txt base.txt base.txt").stdout
    expect output.lines()[1] == `Ignoring capitals, punctuation and the spellings in "a;b"`
  })
}

fn with_edition(scene: fn()) {
  with_tool(() => {
    write_file("base.txt", "Þórr ok Ketil rode west.\n\nThey slept there.\n")
    write_file("A.txt", "thórr og Ketil rode north. They slept there.\n")
    write_file("B.txt", "Þórr ok Ketil rode North they slept long there.\n")
    write_file("rules.txt", "letters th þ\nwords ok og\n")
    write_file("reports/latest.txt", exact_report)
    scene()
  })
}

const exact_report = """
  Base: base, 8 words in 2 passages

  Copy  Words  Distance  Variants
  A         8         3         2
  B         9         3         2

  Passage 1
    1.1-1.2         "Þórr ok"] "thórr og" A
    1.5             "west."] "north." A
    1.5-2.1         "west. They"] "North they" B

  Passage 2
    after 2.2       "slept"] added "long" B

  """

const spelled_report = """
  Base: base, 8 words in 2 passages
  Ignoring capitals, punctuation and the spellings in rules

  Copy  Words  Distance  Variants
  A         8         1         1

  Passage 1
    1.5             "west."] "north." A

  """

test "--out saves the report, and prints nothing" with scenarios {
  with_edition(() => {
    expect run_command("report --out saved.txt base.txt A.txt B.txt") == CommandResult {}
    expect read_file("saved.txt") == exact_report
  })
}

test "--out replaces all of a longer report" with scenarios {
  with_edition(() => {
    expect run_command("report --spelling rules.txt base.txt A.txt --out reports/latest.txt")
      == CommandResult {}
    expect read_file("reports/latest.txt") == spelled_report
  })
}

test "--out never replaces an input" with scenarios {
  with_edition(() => {
    name = each("base.txt", "A.txt", "B.txt", "rules.txt")
    options = if name == "rules.txt" { "--spelling rules.txt" } else { each("", "--loose") }
    path = "{each("", "./", "reports/../")}{name}"
    before = read_file(name)
    expect run_command("report {options} --out {path} base.txt A.txt B.txt")
      == refusal("{path}: it's one of the inputs, so the report can't replace it")
    expect read_file(name) == before
  })
}

// Every file and folder, with what's in each file.
fn disk_contents() -> (Map<Text, List<u8>>, Map<Text, Bool>) {
  main_host().edit_disk(disk => (copy disk.files, copy disk.folders))
}

fn expect_refused(command: Str, message: Str) {
  before = disk_contents()
  expect run_command(command) == refusal(message)
  expect disk_contents() == before
}

fn not_a_report(name: Str) -> Text {
  "{name}: it doesn't start like a report, so it can't be replaced"
}

test "forgetting the report's name destroys no manuscript" with scenarios {
  with_edition(() => {
    expect_refused("report base.txt --out A.txt B.txt", not_a_report("A.txt"))
    expect_refused("report --out base.txt A.txt B.txt", not_a_report("base.txt"))

    write_file("old.txt", "Base: AM 132 fol.\nKetil rode east, in 2 passages\n")
    expect_refused("report --out old.txt base.txt A.txt", not_a_report("old.txt"))
  })
}

fn make_link(name: Path, target: Path) {
  main_host().edit_disk(disk => {
    with Fs, Disk, FileInfo, FileControl = edit disk { file_details.make_symlink(target, name) }
  })
}

test "--out saves what would be printed, and changes no other file" with scenarios {
  with_edition(() => {
    options = each("", "--loose", "--spelling rules.txt")
    last = each("base.txt", "A.txt B.txt")
    printed = run_command("report {options} base.txt {last}").stdout
    var expected = disk_contents()
    expected.0["saved.txt"] = copy printed.bytes
    expect run_command("report {options} base.txt --out saved.txt {last}") == CommandResult {}
    expect disk_contents() == expected
  })
}

test "with --out, an input that's at fault is named as before, and nothing changes" with scenarios {
  with_edition(() => {
    command = "report --out {each("saved.txt", "reports/latest.txt")} base.txt A.txt"
    expect_refused("{command} gone.txt", `"gone.txt": no such file or folder`)
    write_file("rules.txt", "words ok &")
    expect_refused(
      "{command} --spelling rules.txt",
      "rules.txt: line 1: a spelling comes to nothing",
    )
  })
}

test "a place where the report can't be saved is named, and nothing changes" with scenarios {
  with_edition(() => {
    make_link("link", "reports")
    command = "report {each("", "--loose")} --out"
    expect_refused(
      "{command} nowhere/saved.txt base.txt A.txt",
      `"nowhere/saved.txt": no such file or folder`,
    )
    for folder in ["reports", "reports/", ".", "link"] {
      expect_refused("{command} {folder} base.txt A.txt", "\"{folder}\": it's a folder")
    }
  })
}

test "a file that can't be read isn't replaced" with scenarios {
  with_edition(() => {
    make_link("link", "reports/latest.txt")
    main_host().edit_disk(disk => {
      with Fs, Disk, FileInfo, FileControl = edit disk {
        file_details.chmod("reports/latest.txt", 0o200)
      }
    })

    name = each("reports/latest.txt", "link")
    expect_refused("report --out {name} base.txt A.txt", "\"{name}\": access is denied")
  })
}

test "an input isn't replaced even if it's empty or starts like a report" with scenarios {
  with_edition(() => {
    (name, text) = each(("base.txt", exact_report), ("A.txt", exact_report), ("rules.txt", ""))
    write_file(name, text)
    expect_refused(
      "report --spelling rules.txt --out {name} base.txt A.txt",
      "{name}: it's one of the inputs, so the report can't replace it",
    )
  })
}

test "a report can be saved over itself, whatever its base is" with scenarios {
  with_edition(() => {
    base = each("b.txt", "two\nlines.txt")
    write_file(base, each("", "Ketil", "Ketil\n\nrode"))
    command = "report {each("", "--loose")} --out saved.txt '{base}' A.txt"
    for _ in 0..2 { expect run_command(command) == CommandResult {} }
  })
}

test "a link into a missing folder is said to be that, and saves once the folder is there"
    with scenarios {
  with_edition(() => {
    make_link("latest", "drafts/latest.txt")
    command = "report --out latest base.txt A.txt B.txt"
    expect_refused(command, `"latest": no such file or folder`)

    write_file("drafts/other.txt", "")
    expect run_command(command) == CommandResult {}
    expect read_file("drafts/latest.txt") == exact_report
  })
}

test "a save through links ends just as one by the name that they lead to" with scenarios {
  with_edition(() => {
    make_link("shelf", "gone")
    folder = each("", "reports/", "reports/../", "gone/", "gone/deeper/", "gone/../", "shelf/")
    target: Text = "{folder}{each("new.txt", "latest.txt", "rules.txt", "rules.txt/new.txt")}"
    make_link("first-link", system.any_path(target))
    make_link("reports/second-link", "../first-link")
    link = each("first-link", "reports/second-link")

    linked = run_command("report --out {link} base.txt A.txt")
    after = disk_contents()
    direct = run_command("report --out {target} base.txt A.txt")
    expect linked == CommandResult { ..direct, stderr: direct.stderr.replace(target, link) }
    expect disk_contents() == after
  })
}

test "a disk that fills up leaves every file as it was" with scenarios {
  with_edition(() => {
    make_link("link", "reports/latest.txt")
    (name, room) = (each("saved.txt", "reports/latest.txt", "link"), each(0, 100))
    main_host().edit_disk(disk => { disk.free_bytes = room })
    expect_refused("report --out {name} base.txt A.txt", "\"{name}\": the disk is full")
  })
}

test "a report is saved whole or not at all, wherever the run is stopped" with scenarios {
  with_edition(() => {
    // A failing disk is tried below. This helper wants a run to fail if the folder can't be synced,
    // but by then the file has been replaced, and a run that fails has to leave it as it was.
    name = each("saved.txt", "reports/latest.txt")
    check_all_or_nothing("report --out {name} base.txt A.txt", except: [:error])
  })
}

test "whichever call to the disk fails, a run saves all of its report or fails and changes nothing"
    with scenarios {
  with_edition(() => {
    (name, call) = (each("saved.txt", "reports/latest.txt", "B.txt"), each(0..60))
    var expected = disk_contents()
    main_host().edit_disk(disk => { disk.failing_calls = [call] })
    result = run_command("report --out {name} base.txt A.txt B.txt")
    if result == CommandResult {} and name != "B.txt" {
      expected.0[name] = copy exact_report.bytes
    } else {
      expect result.exit_code == 1 and result.stdout == ""
    }

    expect disk_contents() == expected
    if call == 59 {
      // The run ended before this call, so each of its calls has failed in turn.
      expect main_host().edit_disk(disk => disk.failing_calls.size) == 1
    }
  })
}

test "an option that's given twice is refused, and nothing is saved" with scenarios {
  with_edition(() => {
    write_file("words.txt", "words ok og\n")
    (name, command) = each(
      ("--spelling", "report --spelling rules.txt --spelling words.txt base.txt A.txt"),
      ("--spelling", "report --spelling=rules.txt base.txt A.txt --out new --spelling rules.txt"),
      ("--out", "report --out one.txt --out two.txt base.txt A.txt"),
      ("--loose", "report --loose --out one.txt --loose base.txt A.txt"),
      ("--out", "invent --out one --out two --words 9"),
      ("--words", "invent --out one --words 9 --words 9"),
      ("--copies", "invent --out one --words 9 --copies 1 --copies 2"),
      ("--seed", "invent --out one --words 9 --seed 1 --seed=2"),
    )

    before = disk_contents()
    result = run_command(command)
    expect result.exit_code == 2 and result.stdout == ""
    expect result.stderr.contains("{name} was given twice")
    expect disk_contents() == before
  })
}

test "a file that's named like an option doesn't repeat it" with scenarios {
  with_edition(() => {
    write_file("--loose", "")
    expect run_command("report --loose --out=--out -- base.txt --loose") == CommandResult {}
  })
}

test "two runs may save in one file at once" with scenarios {
  with_edition(() => {
    command = "report --out reports/latest.txt base.txt"
    check_concurrent("{command} A.txt", "{command} B.txt --loose")
  })
}

test "U+2029 ends a line of the spelling file" with scenarios {
  with_edition(() => {
    write_file("rules.txt", "letters th þ\u{2029}words ok og\n")
    expect run_command("report --spelling rules.txt base.txt A.txt")
      == CommandResult { stdout: spelled_report }
  })
}

test "an invented saga can be collated" with scenarios {
  with_tool(() => {
    expect run_command("invent --out saga --words 300 --copies 2") == CommandResult {}
    result = run_command("report saga/base.txt saga/copies/A.txt saga/copies/B.txt")
    expect result.exit_code == 0 and result.stdout.contains(" A B\n")
    expect read_file("saga/copies/C.txt") is none
  })
}

test "nothing is invented in a folder that's in use" with scenarios {
  with_tool(() => {
    write_file("mine/copies/A.txt", "my only copy")
    expect run_command("invent --out mine") == refusal(`"mine": the folder isn't empty`)
    expect read_file("mine/copies/A.txt") == "my only copy" and read_file("mine/base.txt") is none
  })
}

test "of two runs that invent in one folder at once, just one writes" with scenarios {
  with_tool(() => {
    runs = [1, 2].map(seed => start_command("invent --out saga --words 99 --seed {seed}"))
    codes = runs.map(run => run.wait_for_exit(1m))
    expect codes == [0, 1] or codes == [1, 0]

    _ = run_command("invent --out alone --words 99 --seed {if codes[0] == 0 { 1 } else { 2 }}")
    for name in ["base.txt", "copies/A.txt", "copies/L.txt"] {
      expect read_file("saga/{name}") is some(text) and read_file("alone/{name}") == text
    }
  })
}

test "a count has to be at least 1" with scenarios {
  with_tool(() => {
    expect run_command("invent --out saga --{each("words", "copies")} 0").exit_code == 2
  })
}

test stem {
  "copies/A.txt" => "A"
  "AM.132.txt"   => "AM.132"
  "../A"         => "A"
  "old/.draft"   => ".draft"
}
