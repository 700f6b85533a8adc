// Reports on fragments, and on other copies that have long gaps.
import server/scenarios { CommandResult, read_file, run_command }
import ../main { report_on, with_tool }
import ../samples

const opening = "There was a man named Ketil who lived at Ness by the sea. "
  + "He had two sons and a daughter, and all of them were promising."

const ride =
  "One autumn Ketil rode west to the assembly with twelve men and took a sword from his father."

const winter = "Snow fell early in that year, so the roads were hard going. "
  + "Nobody came back before Yule, and then there was little news to tell at home."

const short_saga = "{opening}\n\n{ride}\n\n{winter}\n"

test "a fragment's slip is listed, and its gaps are shared like any others" with scenarios {
  with_tool(() => {
    expect report_on(short_saga, [
      ("F.txt", "{ride.replace("twelve", "ten")}\n"),
      ("A.txt", "{ride}\n\n{winter}\n"),
    ])
      == CommandResult {
        stdout: """
          Base: base, 71 words in 3 passages

          Copy  Words  Distance  Variants
          F        18        54         3
          A        45        26         1

          Passage 1
            1.1-1.26        "There was a" … "them were promising." (26 words)] omitted F A

          Passage 2
            2.10            "twelve"] "ten" F

          Passage 3
            3.1-3.27        "Snow fell early" … "tell at home." (27 words)] omitted F

          """,
      }
  })
}

test "eight words in a row split a gap, and seven don't" with scenarios {
  with_tool(() => {
    expect report_on(short_saga, [
      ("seven.txt", "One autumn Ketil rode west to the\n"),
      ("eight.txt", "One autumn Ketil rode west to the assembly\n"),
    ])
      == CommandResult {
        stdout: """
          Base: base, 71 words in 3 passages

          Copy   Words  Distance  Variants
          seven      7        64         1
          eight      8        63         2

          Passage 1
            1.1-1.26        "There was a" … "them were promising." (26 words)] omitted eight
            1.1-3.27        "There was a" … "tell at home." (71 words)] "One autumn Ketil rode west to the" seven

          Passage 2
            2.9-3.27        "with twelve men" … "tell at home." (37 words)] omitted eight

          """,
      }
  })
}

fn filler(letter: Str, count: Int) -> Text { samples.numbers(1, count + 1, letter) }

test "a formula that recurs is put where it leaves the smallest gap on one side" with scenarios {
  with_tool(() => {
    exit = "and now he is out of the saga"
    lull = "nothing more happened there during that long winter"
    base = "{filler("a", 25)}\n\n{exit}\n\nb1\n\n{lull}\n\n{filler("c", 10)}\n\n{lull}\n\n"
      + "{filler("d", 5)}\n\n{exit}\n\n{filler("e", 21)}\n"
    expect report_on(base, [("F.txt", "{exit}\n"), ("G.txt", "{lull}\n")]) == CommandResult {
      stdout: """
        Base: base, 94 words in 9 passages

        Copy  Words  Distance  Variants
        F         8        86         2
        G         8        86         2

        Passage 1
          1.1-3.1         "a1 a2 a3" … "the saga b1" (34 words)] omitted G
          1.1-7.5         "a1 a2 a3" … "d3 d4 d5" (65 words)] omitted F

        Passage 5
          5.1-9.21        "c1 c2 c3" … "e19 e20 e21" (52 words)] omitted G

        Passage 9
          9.1-9.21        "e1 e2 e3" … "e19 e20 e21" (21 words)] omitted F

        """,
    }
  })
}

test "a long addition is split too, if the base is the fragment" with scenarios {
  with_tool(() => {
    expect report_on("{ride}\n", [("A.txt", short_saga.replace("twelve", "ten"))])
      == CommandResult {
        stdout: """
          Base: base, 18 words in 1 passage

          Copy  Words  Distance  Variants
          A        71        54         3

          Before the first passage
            start           added "There was a man named Ketil who lived at Ness by the sea. He had two sons and a daughter, and all of them were promising." A

          Passage 1
            1.10            "twelve"] "ten" A
            after 1.18      "father."] added "Snow fell early in that year, so the roads were hard going. Nobody came back before Yule, and then there was little news to tell at home." A

          """,
      }
  })
}

test "one file may be two copies, and only a whole reading is shared" with scenarios {
  with_tool(() => {
    text = "{opening}\n\n{ride}\n"
    expect report_on(short_saga, [
      ("A.txt", text),
      ("./A.txt", text),
      ("B.txt", text.replace("father", "uncle")),
    ])
      == CommandResult {
        stdout: """
          Base: base, 71 words in 3 passages

          Copy     Words  Distance  Variants
          A.txt       44        27         1
          ./A.txt     44        27         1
          B.txt       44        28         1

          Passage 2
            2.18-3.27       "father. Snow fell" … "tell at home." (28 words)] "uncle." B.txt

          Passage 3
            3.1-3.27        "Snow fell early" … "tell at home." (27 words)] omitted A.txt ./A.txt

          """,
      }
  })
}

test "a leaf of the invented saga has its slip listed" with scenarios {
  with_tool(() => {
    _ = run_command("invent --out saga --copies 1")
    base = read_file("saga/base.txt") else panic("it was invented")
    var leaf = base.split_text("\n\n").list()[99].words().list()
    expect leaf.size == 40 and leaf[9] == "a"
    leaf[9] = "the"

    entries = report_on(base, [("X.txt", leaf.join(" "))]).stdout
      .lines()
      .filter(line => line.starts_with("  "))
    expect entries.size == 3
    expect entries[0].starts_with("  1.1-99.33 ") and entries[0].ends_with("] omitted X")
    expect entries[1] == `  100.10          "a"] "the" X`
    expect entries[2].starts_with("  101.1-1196.44 ") and entries[2].ends_with("] omitted X")
  })
}

test "a leaf of the invented saga is no witness to its opening" with scenarios {
  with_tool(() => {
    _ = run_command("invent --out saga --copies 1")
    base = read_file("saga/base.txt") else panic("it was invented")
    leaf = base.words().list()[9904..9944].join(" ")

    entries = report_on(base, [("L.txt", leaf)], each("", "--loose")).stdout
      .lines()
      .filter(line => line.starts_with("  "))
    expect entries.size == 2
    expect entries[0].starts_with("  1.1-237.40 ") and entries[0].ends_with("] omitted L")
    expect entries[1].starts_with("  238.36-1196.44 ") and entries[1].ends_with("] omitted L")
  })
}

test "a long gap that's near the start or the end reaches it" with scenarios {
  with_tool(() => {
    first = "Ketil and his two sons took their horses and rode home."
    death = "Then he fell, and that was his death, as the old men tell it."
    base = "{first}\n\n{filler("a", 25)}\n\n{death}\n\n{filler("b", 25)}\n\nSo all went home.\n"
    expect report_on(base, [
      ("E.txt", "{first}\n"),
      ("L.txt", "and that was his death, as the old men tell it.\n"),
      ("S.txt", "and sons was his death, as the old men tell it.\n"),
      ("O.txt", "Ketil and his {death} {filler("b", 25)} So all went home.\n"),
    ])
      == CommandResult {
        stdout: """
          Base: base, 79 words in 5 passages

          Copy  Words  Distance  Variants
          E        11        68         1
          L        11        68         2
          S        11        68         2
          O        46        33         1

          Passage 1
            1.1-3.3         "Ketil and his" … "Then he fell," (39 words)] omitted L
            1.1-3.5         "Ketil and his" … "fell, and that" (41 words)] "and sons" S
            1.4-2.25        "two sons took" … "a23 a24 a25" (33 words)] omitted O

          Passage 2
            2.1-5.4         "a1 a2 a3" … "all went home." (68 words)] omitted E

          Passage 4
            4.1-5.4         "b1 b2 b3" … "all went home." (29 words)] omitted L S

          """,
      }
  })
}

test "a long gap reaches back over seven words, and not over eight" with scenarios {
  with_tool(() => {
    expect report_on("{filler("w", 8)} {filler("a", 25)} {filler("b", 10)}\n", [
      ("seven.txt", "w1 w2 X w4 w5 w6 w7 {filler("b", 10)}\n"),
      ("eight.txt", "w1 w2 X w4 w5 w6 w7 w8 {filler("b", 10)}\n"),
    ])
      == CommandResult {
        stdout: """
          Base: base, 43 words in 1 passage

          Copy   Words  Distance  Variants
          seven     17        27         1
          eight     18        26         2

          Passage 1
            1.3             "w3"] "X" eight
            1.3-1.33        "w3 w4 w5" … "a23 a24 a25" (31 words)] "X w4 w5 w6 w7" seven
            1.9-1.33        "a1 a2 a3" … "a23 a24 a25" (25 words)] omitted eight

          """,
      }
  })
}

test "a long addition reaches the end over seven words, and not over eight" with scenarios {
  with_tool(() => {
    (start, added) = (filler("b", 10), filler("a", 20))
    expect report_on("{start} {filler("w", 8)}\n", [
      ("seven.txt", "{start} w1 {added} w2 w3 w4 w5 X w7 w8\n"),
      ("eight.txt", "{start} {added} w1 w2 w3 w4 w5 X w7 w8\n"),
    ])
      == CommandResult {
        stdout: """
          Base: base, 18 words in 1 passage

          Copy   Words  Distance  Variants
          seven     38        21         1
          eight     38        21         2

          Passage 1
            after 1.10      "b10"] added "a1 a2 a3 a4 a5 a6 a7 a8 a9 a10 a11 a12 a13 a14 a15 a16 a17 a18 a19 a20" eight
            1.12-1.16       "w2 w3 w4 w5 w6"] "a1 a2 a3 a4 a5 a6 a7 a8 a9 a10 a11 a12 a13 a14 a15 a16 a17 a18 a19 a20 w2 w3 w4 w5 X" seven
            1.16            "w6"] "X" eight

          """,
      }
  })
}

test "marks don't count toward the eight words at an edge" with scenarios {
  with_tool(() => {
    base = "¶ w1 w2 w3 · w4 w5 w6 w7 w8 {filler("a", 25)} {filler("b", 10)}\n"
    copies: List<(Str, Str)> = [
      ("seven.txt", "¶ W1 w2, X · w4 w5 · w6 w7 · b1 b2 b3 b4 b5 b6 b7 b8 b9 b10\n"),
      ("eight.txt", "W1 w2, X w4 w5 w6 w7 w8 b1 b2 b3 b4 b5 b6 b7 b8 b9 b10\n"),
    ]

    expect report_on(base, copies, "--loose") == CommandResult {
      stdout: """
        Base: base, 45 words in 1 passage
        Ignoring capitals and punctuation

        Copy   Words  Distance  Variants
        seven     21        27         1
        eight     18        26         2

        Passage 1
          1.4             "w3"] "X" eight
          1.4-1.35        "w3 · w4" … "a23 a24 a25" (32 words)] "X · w4 w5 · w6 w7" seven
          1.11-1.35       "a1 a2 a3" … "a23 a24 a25" (25 words)] omitted eight

        """,
    }
  })
}
