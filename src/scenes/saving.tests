// Saving a report with `--out`.
import file_details
import system { Disk, Fs }
import unix { FileControl, FileInfo }
import server/scenarios {
  CommandResult, check_all_or_nothing, check_concurrent, main_host, read_file, run_command,
  write_file,
}
import ../main { disk_contents, exact_report, refusal, spelled_report, with_edition }

fn expect_refused(command: Str, message: Str) {
  before = disk_contents()
  expect run_command(command) == refusal(message)
  expect disk_contents() == before
}

fn not_a_report(name: Str) -> Text {
  "{name}: it doesn't start like a report, so it can't be replaced"
}

fn make_link(name: Path, target: Path) {
  main_host().edit_disk(disk => {
    with Fs, Disk, FileInfo, FileControl = edit disk { file_details.make_symlink(target, name) }
  })
}

test "--out saves the report, and prints nothing" with scenarios {
  with_edition(() => {
    expect run_command("report --out saved.txt base.txt A.txt B.txt") == CommandResult {}
    expect read_file("saved.txt") == exact_report
  })
}

test "--out replaces all of a longer report" with scenarios {
  with_edition(() => {
    expect run_command("report --spelling rules.txt base.txt A.txt --out reports/latest.txt")
      == CommandResult {}
    expect read_file("reports/latest.txt") == spelled_report
  })
}

test "--out saves what would be printed, and changes no other file" with scenarios {
  with_edition(() => {
    options = each("", "--loose", "--spelling rules.txt")
    last = each("base.txt", "A.txt B.txt")
    printed = run_command("report {options} base.txt {last}").stdout
    var expected = disk_contents()
    expected.0["saved.txt"] = copy printed.bytes
    expect run_command("report {options} base.txt --out saved.txt {last}") == CommandResult {}
    expect disk_contents() == expected
  })
}

test "a report can be saved over itself, whatever its base is" with scenarios {
  with_edition(() => {
    base = each("b.txt", "two\nlines.txt")
    write_file(base, each("", "Ketil", "Ketil\n\nrode"))
    command = "report {each("", "--loose")} --out saved.txt '{base}' A.txt"
    for _ in 0..2 { expect run_command(command) == CommandResult {} }
  })
}

test "--out never replaces an input" with scenarios {
  with_edition(() => {
    name = each("base.txt", "A.txt", "B.txt", "rules.txt")
    options = if name == "rules.txt" { "--spelling rules.txt" } else { each("", "--loose") }
    path = "{each("", "./", "reports/../")}{name}"
    before = read_file(name)
    expect run_command("report {options} --out {path} base.txt A.txt B.txt")
      == refusal("{path}: it's one of the inputs, so the report can't replace it")
    expect read_file(name) == before
  })
}

test "an input isn't replaced even if it's empty or starts like a report" with scenarios {
  with_edition(() => {
    (name, text) = each(("base.txt", exact_report), ("A.txt", exact_report), ("rules.txt", ""))
    write_file(name, text)
    expect_refused(
      "report --spelling rules.txt --out {name} base.txt A.txt",
      "{name}: it's one of the inputs, so the report can't replace it",
    )
  })
}

test "a copy with a report's first line isn't replaced under another name" with scenarios {
  with_edition(() => {
    write_file("base.txt", "Ketil rode west.\n")
    write_file("A.txt", "Base: AM 132, first passage\nKetil rode east.\n")
    expect_refused(
      "report --out ./A.txt base.txt A.txt",
      "./A.txt: it's one of the inputs, so the report can't replace it",
    )
  })
}

test "forgetting the report's name destroys no manuscript" with scenarios {
  with_edition(() => {
    expect_refused("report base.txt --out A.txt B.txt", not_a_report("A.txt"))
    expect_refused("report --out base.txt A.txt B.txt", not_a_report("base.txt"))

    write_file("old.txt", "Base: AM 132 fol.\nKetil rode east, in 2 passages\n")
    expect_refused("report --out old.txt base.txt A.txt", not_a_report("old.txt"))
  })
}

test "a file that can't be read isn't replaced" with scenarios {
  with_edition(() => {
    make_link("link", "reports/latest.txt")
    main_host().edit_disk(disk => {
      with Fs, Disk, FileInfo, FileControl = edit disk {
        file_details.chmod("reports/latest.txt", 0o200)
      }
    })

    name = each("reports/latest.txt", "link")
    expect_refused("report --out {name} base.txt A.txt", "\"{name}\": access is denied")
  })
}

test "with --out, an input that's at fault is named as before, and nothing changes" with scenarios {
  with_edition(() => {
    command = "report --out {each("saved.txt", "reports/latest.txt")} base.txt A.txt"
    expect_refused("{command} gone.txt", `"gone.txt": no such file or folder`)
    write_file("rules.txt", "words ok &")
    expect_refused(
      "{command} --spelling rules.txt",
      "rules.txt: line 1: a spelling comes to nothing",
    )
  })
}

test "a folder is refused before any input is read, and a manuscript after them all"
    with scenarios {
  with_edition(() => {
    command = "report {each("", "--loose")} base.txt gone.txt --out"
    expect_refused("{command} reports", `"reports": it's a folder`)
    for name in ["base.txt", "A.txt"] {
      expect_refused("{command} {name}", `"gone.txt": no such file or folder`)
    }
  })
}

test "a place where the report can't be saved is named, and nothing changes" with scenarios {
  with_edition(() => {
    make_link("link", "reports")
    command = "report {each("", "--loose")} --out"
    expect_refused(
      "{command} nowhere/saved.txt base.txt A.txt",
      `"nowhere/saved.txt": no such file or folder`,
    )
    for folder in ["reports", "reports/", ".", "link"] {
      expect_refused("{command} {folder} base.txt A.txt", "\"{folder}\": it's a folder")
    }
  })
}

test "a link into a missing folder is said to be that, and saves once the folder is there"
    with scenarios {
  with_edition(() => {
    make_link("latest", "drafts/latest.txt")
    command = "report --out latest base.txt A.txt B.txt"
    expect_refused(command, `"latest": no such file or folder`)

    write_file("drafts/other.txt", "")
    expect run_command(command) == CommandResult {}
    expect read_file("drafts/latest.txt") == exact_report
  })
}

test "a save through links ends just as one by the name that they lead to" with scenarios {
  with_edition(() => {
    make_link("shelf", "gone")
    folder = each("", "reports/", "reports/../", "gone/", "gone/deeper/", "gone/../", "shelf/")
    target: Text = "{folder}{each("new.txt", "latest.txt", "rules.txt", "rules.txt/new.txt")}"
    make_link("first-link", system.any_path(target))
    make_link("reports/second-link", "../first-link")
    link = each("first-link", "reports/second-link")

    linked = run_command("report --out {link} base.txt A.txt")
    after = disk_contents()
    direct = run_command("report --out {target} base.txt A.txt")
    expect linked == CommandResult { ..direct, stderr: direct.stderr.replace(target, link) }
    expect disk_contents() == after
  })
}

test "a disk that fills up leaves every file as it was" with scenarios {
  with_edition(() => {
    make_link("link", "reports/latest.txt")
    (name, room) = (each("saved.txt", "reports/latest.txt", "link"), each(0, 100))
    main_host().edit_disk(disk => { disk.free_bytes = room })
    expect_refused("report --out {name} base.txt A.txt", "\"{name}\": the disk is full")
  })
}

test "a report is saved whole or not at all, wherever the run is stopped" with scenarios {
  with_edition(() => {
    // A failing disk is tried below. This helper wants a run to fail if the folder can't be synced,
    // but by then the file has been replaced, and a run that fails has to leave it as it was.
    name = each("saved.txt", "reports/latest.txt")
    check_all_or_nothing("report --out {name} base.txt A.txt", except: [:error])
  })
}

test "whichever call to the disk fails, a run saves all of its report or fails and changes nothing"
    with scenarios {
  with_edition(() => {
    (name, call) = (each("saved.txt", "reports/latest.txt", "B.txt"), each(0..60))
    var expected = disk_contents()
    main_host().edit_disk(disk => { disk.failing_calls = [call] })
    result = run_command("report --out {name} base.txt A.txt B.txt")
    if result == CommandResult {} and name != "B.txt" {
      expected.0[name] = copy exact_report.bytes
    } else {
      expect result.exit_code == 1 and result.stdout == ""
    }

    expect disk_contents() == expected
    if call == 59 {
      // The run ended before this call, so each of its calls has failed in turn.
      expect main_host().edit_disk(disk => disk.failing_calls.size) == 1
    }
  })
}

test "two runs may save in one file at once" with scenarios {
  with_edition(() => {
    command = "report --out reports/latest.txt base.txt"
    check_concurrent("{command} A.txt", "{command} B.txt --loose")
  })
}
