// Manuscripts that can't be read, or that change while they're read.
import file_details
import sim
import system { Disk, Fs }
import unix { FileControl, FileInfo }
import server/scenarios { main_host, run_command, write_file }
import ../main { refusal, with_tool }

test "a manuscript that can't be read is named" with scenarios {
  with_tool(() => {
    write_file("latin.txt", [0xfe, 0xe1])
    command = each("report", "report --loose")
    expect run_command("{command} lost.txt base.txt")
      == refusal(`"lost.txt": no such file or folder`)
    expect run_command("{command} base.txt latin.txt")
      == refusal(`"latin.txt": it isn't UTF-8 text`)
    expect run_command("{command} latin.txt base.txt")
      == refusal(`"latin.txt": it isn't UTF-8 text`)
  })
}

test "of several copies that can't be read, the first is named" with scenarios {
  with_tool(() => {
    write_file("latin.txt", concat(["word ".repeat(20_000), [0xfe]]))
    expect run_command("report {each("", "--loose")} base.txt base.txt latin.txt lost.txt")
      == refusal(`"latin.txt": it isn't UTF-8 text`)
  })
}

// The two halves are read in different pieces.
fn halves(first: Str, second: Str) -> Text {
  "Ketil {first} north to the hall.{" ".repeat(70_000)}There he met the {second} king."
}

// Some tools put a file's modification time back after they've edited it.
fn write_keeping_time(name: Str, text: Str) {
  main_host().edit_disk(disk => {
    with Fs, Disk, FileInfo, FileControl = edit disk {
      had = file_details.metadata("./{name}", true) else panic("the file is there")
      Fs.write_file(name, text)
      file_details.set_times("./{name}", had.modified, had.accessed)
    }
  })
}

test "a manuscript that changes while it's read is never a mix of its versions" with scenarios {
  with_tool(() => {
    write_file("A.txt", "Ketil sailed north.")
    command = "report {each("", "--loose")} base.txt A.txt"
    (name, keeps_time) = (each("base.txt", "A.txt"), each(false, true))
    before = halves("rowed", "grey")
    after: Text = each(halves("raced", "dead"), halves("ran", "very old"), "Ketil")
    reports = [after, before].map(text => {
      write_file(name, text)
      run_command(command)
    })

    var seen = Set<Int>()
    for operation in 1..=20 {
      write_file(name, before)
      (result, change) = sim.pause_at_file_operation(
        operation,
        1m,
        () => run_command(command),
        _ => if keeps_time { write_keeping_time(name, after) } else { write_file(name, after) },
      )

      expect result.exit_code == 0 and reports.has(result)
      seen.add(Int(result == reports[0]))
      if operation == 20 { expect change is none }  // So the file changed before each operation.
    }

    expect seen.size == 2
  })
}

test "a copy that's edited to the same size and time isn't a mix of its versions" with scenarios {
  with_tool(() => {
    write_file("A.txt", halves("rowed", "grey"))
    (result, _) = sim.pause_at_file_operation(
      each(1..=20),
      1m,
      () => run_command("report base.txt A.txt"),
      _ => write_keeping_time("A.txt", halves("raced", "dead")),
    )

    expect result.exit_code == 0
    expect result.stdout.contains("rowed") == result.stdout.contains("grey")
  })
}
