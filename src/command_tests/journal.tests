// A journal that a killed command left: beside a backup, beside a torn header, or from an earlier
// build.
import codec
import server/scenarios {
  CommandResult, check_all_or_nothing, read_file_bytes, run_command, write_file,
}
import ../main { files_of_s, interrupted, on_new_machine, output_of, state_of, with_store }
import ../page { padded }

// Kills a command just before one of its file operations, each in turn.
fn kill_during(command: Str) {
  _ = interrupted(100, () => run_command(command), () => scenarios.kill())
}

fn foreign_journal() -> CommandResult {
  CommandResult {
    exit_code: 3,
    stderr: "attrhash: the store is damaged: the file journal was written for another store, or "
      + "another state of this one. If you restored a backup, removing the journal gives back what "
      + "was restored\n",
  }
}

// An earlier build wrote these. The backup has two records, and the later pages have two more. The
// journal is from `correct s t=old --set t=fixed`.
const early_backup: List<Text> = [
  "1c521fa3000000000a00835e9943a15ad1040003",
  "54f0f739000000001b0083bd4a8f90fbc98245ab3eb6e0827852b65b410001624161417402",
  "270c7e4e000000000b0081b69261624131436f6c64",
  "e9b847de000000000b0081b69261624132436f6c64",
]

const early_pages: List<Text> = [
  "1c521fa3000000000a00835e9943a15ad1040003",
  "7e2be661000000001b0083bd4a8f90fbc98245ab3eb6e0827852b65b410001624161417404",
  "020cac7c00000000120081b69262624131436f6c64624133436e6577",
  "34cbb82b00000000120081b69262624132436f6c64624134436e6577",
]

const early_journal = "812f3e6602581e9457b4c700000000140081b69262624131456669786564624133436e6577"
  + "03581e44fbfc8300000000140081b69262624132456669786564624134436e6577"
  + "00541c521fa3000000000a00835e9943a15ad1040003"

fn from_hex(digits: Str) -> List<u8> { codec.from_hex(digits) else panic("it's hexadecimal") }

fn with_early_journal(pages: [Text], scene: fn()) {
  on_new_machine(() => {
    write_file("s/pages", pages.flat_map(one => padded(from_hex(one))))
    write_file("s/journal", from_hex(early_journal))
    scene()
  })
}

test "a backup that's restored over a killed correction isn't mixed with it" with scenarios {
  with_store(() => {
    backup = read_file_bytes("s/pages") else panic("the store was made")
    restored = state_of("s")
    _ = output_of("add s more.csv")
    kill_during("correct s country=Mexico --set title=Fixed")
    if read_file_bytes("s/journal") is none { return }

    write_file("s/pages", backup)
    before = files_of_s()
    for command in [
      "search s",
      "search s year=1956",
      "add s more.csv",
      "remove s year=1956",
      "correct s year=1956 --set year=1957",
      "status s",
      "tune s",
      "check s",
    ] {
      expect run_command(command) == foreign_journal() and files_of_s() == before
    }

    scenarios.remove_file("s/journal")
    expect state_of("s") == restored
  })
}

test "a journal mends a header that a power cut tore" with scenarios {
  with_store(() => {
    kill_during("add s more.csv")
    if read_file_bytes("s/journal") is none { return }
    var pages = read_file_bytes("s/pages") else panic("the store was made")
    pages[20] ^= 1
    write_file("s/pages", pages)
    expect output_of("check s").starts_with("sound: 7 records")
    expect output_of("remove s country=Mexico") == "removed 1 record\n"
    expect output_of("check s").starts_with("sound: 6 records")
  })
}

test "an earlier build's journal is recovered, and its file doesn't grow" with scenarios {
  with_early_journal(early_pages, () => {
    expect output_of("search s") == "a,t\n1,fixed\n2,fixed\n3,new\n4,new\n"
    expect output_of("remove s a=3") == "removed 1 record\n"
    expect output_of("search s") == "a,t\n1,fixed\n2,fixed\n4,new\n"
    expect read_file_bytes("s/journal") is none and read_file_bytes("s/pages")?.size == 4 * 4096
  })
}

test "whatever fails, the first change to an earlier build's store is whole or absent"
    with scenarios {
  with_early_journal(early_pages, () => {
    check_all_or_nothing("remove s a=3", reads: ["search s", "check s"])
  })
}

test "whatever fails in its recovery, an earlier build's journal isn't lost" with scenarios {
  with_early_journal(early_pages, () => {
    simulate(() => { _ = run_command("remove s a=9") })
    expect output_of("search s") == "a,t\n1,fixed\n2,fixed\n3,new\n4,new\n"
  })
}

test "an earlier build's journal is refused if it doesn't make a sound store" with scenarios {
  with_early_journal(early_backup, () => {
    before = files_of_s()
    for command in ["search s a=1", "remove s a=1"] {
      outcome = run_command(command)
      expect outcome.exit_code == 3 and outcome.stdout == "" and files_of_s() == before
      expect outcome.stderr.ends_with("removing the journal gives back what was restored\n")
    }
  })
}

test "an earlier build's journal is refused beside pages that this one wrote" with scenarios {
  on_new_machine(() => {
    _ = output_of("create s a=1 --field t")
    _ = output_of("add s", "a,t\n1,w\n2,x\n3,y\n4,z\n")
    write_file("s/journal", from_hex(early_journal))
    expect run_command(each("search s", "remove s a=1")) == foreign_journal()
  })
}
