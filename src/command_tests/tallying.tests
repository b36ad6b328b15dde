// What searches record, what status makes of it, and a tally that's damaged.
import tasks
import server/scenarios { CommandResult, read_file_bytes, run_command, write_file }
import ../main { header, on_new_machine, output_of, with_stopped_reshuffle, with_store }

fn damaged_tally() -> CommandResult {
  CommandResult {
    exit_code: 3,
    stderr: "attrhash: the store is damaged: "
      + "the file tally can't be read. Remove it to start a new one\n",
  }
}

test "status shows the tally, and the reads to expect from it" with scenarios {
  with_store(() => {
    start = "5 records in 16 buckets\nbits: photographer=2 country=1 year=1\n"
    expect run_command("status s").stdout == "{start}no searches are recorded\n"
    for terms in [
      "year=1956 photographer=Keita",
      "country=Mali",
      "country=Chad title=A",
      "title=B",
    ] {
      expect run_command("search s {terms}").exit_code == 0
    }

    expect run_command("status s").stdout == start + """
      2 searches by country: 8 buckets each
      1 search by photographer and year: 2 buckets each
      expected reads: 6.00 buckets a search

      """
  })
}

test "a search with several values is one search, which reads each bucket once" with scenarios {
  with_store(() => {
    expect run_command("search s photographer=Sidibe year=1956 photographer=Keita year=1956")
      == CommandResult {
        stdout: "{header}Keita,Mali,1956,Two women\nSidibe,Mali,1956,The twist\n",
        stderr: "found 2 records, reading 4 of 16 buckets\n",
      }

    // None of these gives an attribute two values, and the last names no attribute.
    for terms in ["year=1956 year=1956", "year=1956 title=A title=B", "title=A title=B"] {
      _ = output_of("search s {terms}")
    }

    expect output_of("status s").ends_with("""
      year=1
      2 searches by year: 8 buckets each
      1 search by photographer and year, with several values: 4.00 buckets on average
      expected reads: 6.67 buckets a search

      """)
  })
}

test "a search that's made before a group is recorded in time for it" with scenarios {
  with_stopped_reshuffle(() => {
    commands: List<Text> = ["search p orientation=square", "tune p --pairs 3 --groups 1"]
    outcomes = simulate(only: [], () => tasks.map(commands, command => run_command(command)))

    // The group either finishes the reshuffle or goes back. The new layout reads 8 buckets.
    came_first = outcomes[0].stderr != "found 2 records, reading 8 of 16 buckets\n"
    expect output_of("status p").contains("2 of 8 pairs done") == came_first
  })
}

test "a search still answers when the tally is damaged" with scenarios {
  with_store(() => {
    write_file("s/tally", "scribble")
    outcome = run_command("search s year=1931")
    expect outcome.exit_code == 0 and outcome.stdout == "{header}Chambi,Peru,1931,Organist\n"
    expect outcome.stderr.starts_with("attrhash: this search wasn't recorded: the file tally")
    expect run_command("status s").exit_code == 3
  })
}

test "a damaged tally doesn't stop a correction" with scenarios {
  with_store(() => {
    write_file("s/tally", "scribble")
    expect run_command("correct s year=1956 --set year=1957")
      == CommandResult { stdout: "corrected 2 records\n" }
  })
}

test "a damaged tally stops a reshuffle where it is" with scenarios {
  with_stopped_reshuffle(() => {
    before = read_file_bytes("p/pages")
    write_file("p/tally", "scribble")
    expect run_command("tune p") == damaged_tally()
    expect read_file_bytes("p/pages") == before
  })
}

test "no command trusts a damaged tally, and removing it starts a new one" with scenarios {
  on_new_machine(() => {
    _ = run_command("create s a=2 b=2")
    for _ in 0..3 { _ = run_command("search s a=1") }
    var saved = read_file_bytes("s/tally") else panic("the searches were recorded")
    saved[saved.size - each(1, 5)] ^= 1  // The checksum, or the attribute that was named last.
    write_file("s/tally", if each(true, false) { saved } else { copy "scribble".bytes })

    for command in ["check s", "status s", "tune s"] {
      expect run_command(command) == damaged_tally()
    }

    scenarios.remove_file("s/tally")
    expect run_command("check s").stdout.starts_with("sound")
    expect run_command("status s").stdout.ends_with("bits: a=2 b=2\nno searches are recorded\n")
  })
}

test "a tally with no checksum is damaged, and no search gives it one" with scenarios {
  on_new_machine(() => {
    _ = run_command("create s a=2 b=2")
    var saved: List<u8> = [0x81, 0xf0, 0x80, 0x62, 0x41, 0x00, 0x41, 0x00]  // Two searches by a.
    saved[7] ^= each(0, 1)
    write_file("s/tally", saved)
    for command in ["check s", "status s", "tune s"] {
      expect run_command(command) == damaged_tally()
    }

    outcome = run_command("search s a=1")
    expect outcome.exit_code == 0
    expect outcome.stderr.starts_with("attrhash: this search wasn't recorded: the file tally")
    expect read_file_bytes("s/tally") == saved
  })
}

test "a running tune heeds a tally that changes or is damaged between its groups" with scenarios {
  with_stopped_reshuffle(() => {
    by_year = read_file_bytes("p/tally") else panic("a search was recorded")
    scenarios.remove_file("p/tally")
    _ = output_of("search p orientation=square")
    var changed = read_file_bytes("p/tally") else panic("a search was recorded")
    is_damaged = each(false, true)
    if is_damaged { changed[changed.size - 1] ^= 1 }
    expect changed.size == by_year.size
    write_file("p/tally", by_year)

    // Its first group has judged the tally, and is held up as it saves its journal.
    scenarios.set_disk_fault(:slow(2s))
    tune = scenarios.start_command("tune p --pairs 1 --groups 2")
    scenarios.wait(1s)
    write_file("p/tally", changed)
    scenarios.set_disk_fault(:ok)

    expect tune.wait_for_exit(1m) == if is_damaged { 3 } else { 0 }
    scenarios.remove_file("p/tally")
    expect output_of("status p").contains("{if is_damaged { 6 } else { 5 }} of 8 pairs done")
  })
}
