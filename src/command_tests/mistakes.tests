// Mistakes in a command, damaged pages and a disk that refuses, each with its exit code.
import server/scenarios { CommandResult, read_file_bytes, run_command, write_file }
import ../main { create_command, on_new_machine, output_of, refusal, with_store }

// Each place that a path can go is marked PATH.
const path_takers: List<Text> = [
  "create PATH a=1",
  "add PATH more.csv",
  "add s PATH",
  "search PATH",
  "remove PATH year=1",
  "correct PATH year=1 --set year=2",
  "status PATH",
  "tune PATH",
  "check PATH",
]

test "mistakes are explained" with scenarios {
  with_store(() => {
    expect run_command(create_command) == refusal("s isn't empty")
    expect run_command("create t")
      == refusal("each attribute needs at least 1 bit, and they can share 20")
    expect run_command("search t") == refusal("there's no store in t")
    expect run_command("search s Mali") == refusal(`"Mali" isn't NAME=VALUE`)
    expect run_command("add s nothing.csv") == refusal("nothing.csv: no such file or folder")
    expect run_command("add s s") == refusal("s: it's a folder")
    expect run_command("status more.csv") == refusal("there's no store in more.csv")
    expect run_command("create more.csv a=1") == refusal("more.csv: it isn't a folder")
    expect run_command("--help").stdout.contains("usage")
  })
}

test "on a sound disk, any wrong path is refused by name, whatever is there" with scenarios {
  with_store(() => {
    write_file("plain", "text")
    write_file("site/pages/index", "text")
    for path in ["nothing", "nothing/below", "plain", "plain/", "plain/below", "site"] {
      for command in path_takers {
        is_right = (command.starts_with("create") and path.starts_with("nothing"))
          or (command == "add s PATH" and path == "plain")
        if is_right { continue }
        outcome = run_command(command.replace("PATH", path))
        expect outcome.exit_code == 2 and outcome.stdout == "" and outcome.stderr.contains(path)
      }
    }

    expect read_file_bytes("plain")?.utf8() == "text"
  })
}

test "after a bad span, a wrong column or too many values, nothing is removed or recorded"
    with scenarios {
  with_store(() => {
    before = read_file_bytes("s/pages")
    for command in ["search", "remove"] {
      for span in ["year=1960..1950", "year", "yeer=1950..1960", "year=0..999999999"] {
        outcome = run_command("{command} s country=Mali --span {span} year=1956")
        expect outcome.exit_code == 2 and outcome.stdout == ""
        expect outcome.stderr.contains(span[..4])
      }
    }

    expect read_file_bytes("s/pages") == before and read_file_bytes("s/tally") is none
  })
}

test "a path that's right but can't be read is a disk error" with scenarios {
  with_store(() => {
    name = each("more.csv", "s/pages")
    scenarios.main_host().edit_disk(disk => disk.denied.push(name))
    expect run_command("add s more.csv")
      == CommandResult { exit_code: 1, stderr: "attrhash: {name}: access is denied\n" }
  })
}

test "a journal or a tally that can't be opened isn't taken for a missing one" with scenarios {
  with_store(() => {
    name = each("s/journal", "s/tally")
    write_file(name, "")
    scenarios.main_host().edit_disk(disk => disk.denied.push(name))
    for command in ["check s", "status s", "tune s"] {
      expect run_command(command)
        == CommandResult { exit_code: 1, stderr: "attrhash: {name}: access is denied\n" }
    }
  })
}

test "on a full disk, an add changes nothing and a search still answers" with scenarios {
  with_store(() => {
    before = run_command("search s country=Mali").stdout
    scenarios.main_host().edit_disk(disk => disk.free_bytes = 0)
    expect run_command("add s more.csv").exit_code == 1
    outcome = run_command("search s country=Mali")
    expect outcome.exit_code == 0 and outcome.stdout == before
    expect outcome.stderr.starts_with("attrhash: this search wasn't recorded")
  })
}

test "damage to any page is reported, and no records are printed" with scenarios {
  with_store(() => {
    var pages = read_file_bytes("s/pages") else panic("the store was made")
    for number in 0..18 {
      pages[number * 4096 + 12] ^= 1
      write_file("s/pages", pages)
      message = "attrhash: the store is damaged: page {number} fails its checksum\n"
      expect run_command("search s") == CommandResult { exit_code: 3, stderr: message }
      expect run_command("check s") == CommandResult { exit_code: 3, stderr: message }
      pages[number * 4096 + 12] ^= 1
    }

    write_file("s/pages", pages[..pages.size - 1])
    expect run_command("search s").stderr == "attrhash: the store is damaged: page 17 is missing\n"
  })
}

test "the commands that pick records share their options, and each has its own complaint"
    with scenarios {
  on_new_machine(() => {
    for command in ["search", "remove", "correct"] {
      help = output_of("{command} --help")
      expect help.starts_with("usage: attrhash {command} [options] STORE [TERMS...]\n")
      expect help.contains("--span NAME=LOW..HIGH")
        and help.contains("--set") == (command == "correct")
    }

    for command in ["remove", "correct"] {
      expect run_command("{command} s") == refusal("{command} needs a term or a span (see --help)")
    }
  })
}
