// What the tests in command_tests/ share. They run the real main on a simulated machine.
import sim
import server/scenarios {
  CommandResult, check_all_or_nothing, check_concurrent, read_file_bytes, run_command, write_file,
}

pub const header = "photographer,country,year,title\n"

pub const pictures = """
  photographer,country,year,title
  Chambi,Peru,1925,"Cusco, at dawn"
  Chambi,Peru,1931,Organist
  Keita,Mali,1956,Two women
  Sidibe,Mali,1963,Christmas Eve
  Sidibe,Mali,1956,The twist

  """

pub const create_command = "create s photographer=2 country=1 year=1 --field title"

pub fn on_new_machine(files: [(Str, [u8])] = [], scene: fn()) {
  scenarios.run(main, autostart: false, files: files, scene)
}

// Runs a scene on a machine that has the pictures in the store s. The file more.csv has two others,
// and one of those needs an overflow page.
pub fn with_store(scene: fn()) {
  more = "{header}Iturbide,Mexico,1979,Iguanas\nKeita,Mali,1959,{"long ".repeat(900)}\n"
  on_new_machine(files: [("more.csv", more)], () => {
    expect run_command(create_command) == CommandResult { stdout: "created 16 buckets\n" }
    expect run_command("add s", input: pictures) == CommandResult { stdout: "added 5 records\n" }
    scene()
  })
}

const shapes = """
  orientation,year,title
  portrait,1932,Night view
  landscape,1935,Newsstand
  portrait,1925,The giant
  landscape,1931,Organist
  portrait,1954,Approaching shadow
  portrait,1979,Iguanas
  portrait,1956,Two women
  landscape,1959,Odalisque
  square,1937,Portrait of space
  square,1956,Store front

  """

// Runs a scene on the store p, where a search by year has led to five pairs of a reshuffle.
pub fn with_stopped_reshuffle(scene: fn()) {
  on_new_machine(() => {
    expect output_of("create p orientation=2 year=2 --field title") == "created 16 buckets\n"
    expect output_of("add p", shapes) == "added 10 records\n"
    expect output_of("search p year=1956")
      == "orientation,year,title\nportrait,1956,Two women\nsquare,1956,Store front\n"
    expect output_of("tune p --pairs 5 --groups 1") == """
      orientation gives a bit to year: expected reads fall from 4.00 to 2.00
      10 records in 16 buckets
      bits: orientation=2 year=2
      1 search by year: 2.75 buckets on average
      expected reads: 2.75 buckets a search
      reshuffling to orientation=1 year=3: 5 of 8 pairs done
      then expected reads: 2.00 buckets a search

      """
    scene()
  })
}

// What a command prints. It has to succeed.
pub fn output_of(command: Str, input: Str = "") -> Text {
  outcome = run_command(command, input: input)
  expect outcome.exit_code == 0
  outcome.stdout
}

// What a store says of itself, its searches and its records. It has to be sound.
pub fn state_of(store: Str) -> Text {
  output_of("check {store}") + output_of("status {store}") + output_of("search {store}")
}

// Returns the files of the store s, to show that a command leaves them alone.
pub fn files_of_s() -> List<List<u8>?> {
  ["pages", "journal", "tally"].map(name => read_file_bytes("s/{name}"))
}

pub fn refusal(message: Str) -> CommandResult {
  CommandResult { exit_code: 2, stderr: "attrhash: {message}\n" }
}

// Runs `command`, and does `meanwhile` just before one of its file operations, each in turn.
pub fn interrupted(
  most_operations: Int,
  command: concurrent fn() -> CommandResult,
  meanwhile: concurrent fn(),
) -> CommandResult {
  operation = each(1..=most_operations)
  (outcome, interruption) = sim.pause_at_file_operation(operation, 1m, command, _ => meanwhile())
  if operation == most_operations { expect interruption is none }  // So none was left out.
  if interruption is none { meanwhile() }
  outcome
}

test "a search prints the matching records in order, and says what it read" with scenarios {
  with_store(() => {
    expect run_command("search s year=1956 country=Mali") == CommandResult {
      stdout: "{header}Keita,Mali,1956,Two women\nSidibe,Mali,1956,The twist\n",
      stderr: "found 2 records, reading 4 of 16 buckets\n",
    }

    expect run_command("search s 'title=Cusco, at dawn'").stdout
      == "{header}Chambi,Peru,1925,\"Cusco, at dawn\"\n"
    expect run_command("search s country=Chad")
      == CommandResult { stdout: header, stderr: "found 0 records, reading 8 of 16 buckets\n" }
  })
}

test "adding a record again changes nothing" with scenarios {
  with_store(() => {
    expect run_command("add s", input: "{pictures}Keita,Mali,1959,Odalisque\n").stdout
      == "added 1 record, and skipped 5 already there\n"
  })
}

test "one bad row keeps every row out" with scenarios {
  with_store(() => {
    before = run_command("search s")
    expect run_command("add s", input: "{header}Keita,Mali,1959,Odalisque\nKeita\n").exit_code == 2
    expect run_command("search s") == before
  })
}

test "remove needs a term, and takes only what matches" with scenarios {
  with_store(() => {
    expect run_command("remove s").exit_code == 2
    expect run_command("remove s country=Mali year=1956").stdout == "removed 2 records\n"
    expect run_command("search s country=Mali").stdout == "{header}Sidibe,Mali,1963,Christmas Eve\n"
    expect run_command("check s").stdout.starts_with("sound: 3 records")
  })
}

test "damage to any page is reported, and no records are printed" with scenarios {
  with_store(() => {
    var pages = read_file_bytes("s/pages") else panic("the store was made")
    for number in 0..18 {
      pages[number * 4096 + 12] ^= 1
      write_file("s/pages", pages)
      message = "attrhash: the store is damaged: page {number} fails its checksum\n"
      expect run_command("search s") == CommandResult { exit_code: 3, stderr: message }
      expect run_command("check s") == CommandResult { exit_code: 3, stderr: message }
      pages[number * 4096 + 12] ^= 1
    }

    write_file("s/pages", pages[..pages.size - 1])
    expect run_command("search s").stderr == "attrhash: the store is damaged: page 17 is missing\n"
  })
}

test "a journal or a tally that can't be opened isn't taken for a missing one" with scenarios {
  with_store(() => {
    name = each("s/journal", "s/tally")
    write_file(name, "")
    scenarios.main_host().edit_disk(disk => disk.denied.push(name))
    for command in ["check s", "status s", "tune s"] {
      expect run_command(command)
        == CommandResult { exit_code: 1, stderr: "attrhash: {name}: access is denied\n" }
    }
  })
}

test "on a full disk, an add changes nothing and a search still answers" with scenarios {
  with_store(() => {
    before = run_command("search s country=Mali").stdout
    scenarios.main_host().edit_disk(disk => disk.free_bytes = 0)
    expect run_command("add s more.csv").exit_code == 1
    outcome = run_command("search s country=Mali")
    expect outcome.exit_code == 0 and outcome.stdout == before
    expect outcome.stderr.starts_with("attrhash: this search wasn't recorded")
  })
}

test "mistakes are explained" with scenarios {
  with_store(() => {
    expect run_command(create_command) == refusal("s isn't empty")
    expect run_command("create t")
      == refusal("each attribute needs at least 1 bit, and they can share 20")
    expect run_command("search t") == refusal("there's no store in t")
    expect run_command("search s Mali") == refusal(`"Mali" isn't NAME=VALUE`)
    expect run_command("add s nothing.csv") == refusal("nothing.csv: no such file or folder")
    expect run_command("add s s") == refusal("s: it's a folder")
    expect run_command("status more.csv") == refusal("there's no store in more.csv")
    expect run_command("create more.csv a=1") == refusal("more.csv: it isn't a folder")
    expect run_command("--help").stdout.contains("usage")
  })
}

// Each place that a path can go is marked PATH.
const path_takers: List<Text> = [
  "create PATH a=1",
  "add PATH more.csv",
  "add s PATH",
  "search PATH",
  "remove PATH year=1",
  "correct PATH year=1 --set year=2",
  "status PATH",
  "tune PATH",
  "check PATH",
]

test "on a sound disk, any wrong path is refused by name, whatever is there" with scenarios {
  with_store(() => {
    write_file("plain", "text")
    write_file("site/pages/index", "text")
    for path in ["nothing", "nothing/below", "plain", "plain/", "plain/below", "site"] {
      for command in path_takers {
        is_right = (command.starts_with("create") and path.starts_with("nothing"))
          or (command == "add s PATH" and path == "plain")
        if is_right { continue }
        outcome = run_command(command.replace("PATH", path))
        expect outcome.exit_code == 2 and outcome.stdout == "" and outcome.stderr.contains(path)
      }
    }

    expect read_file_bytes("plain")?.utf8() == "text"
  })
}

test "a path that's right but can't be read is a disk error" with scenarios {
  with_store(() => {
    name = each("more.csv", "s/pages")
    scenarios.main_host().edit_disk(disk => disk.denied.push(name))
    expect run_command("add s more.csv")
      == CommandResult { exit_code: 1, stderr: "attrhash: {name}: access is denied\n" }
  })
}

test "whatever fails, a store is made whole or not at all" with scenarios {
  on_new_machine(() => check_all_or_nothing(create_command, reads: ["search s"]))
}

test "whatever fails, an add stores every record or none" with scenarios {
  with_store(() => check_all_or_nothing("add s more.csv", reads: ["search s", "check s"]))
}

test "whatever fails, a remove takes every match or none" with scenarios {
  with_store(() => {
    expect run_command("add s more.csv").exit_code == 0
    check_all_or_nothing("remove s country=Mali", reads: ["search s", "check s"])
  })
}

table Concurrent | arguments: Str {
  add            | "add s more.csv"
  remove         | "remove s photographer=Keita"
  correct        | "correct s country=Mali --set photographer=Keita --set year=1959"
  search         | "search s country=Mali"
  span           | "search s --span year=1955..1959"
}

test "two commands at once act as if one ran after the other" (
  first: Concurrent,
  second: Concurrent,
) with scenarios {
  with_store(() => check_concurrent(first.arguments, second.arguments, reads: [
    "search s", "status s",
  ]))
}

test "of two creates at once, one makes the store and the other is refused" with scenarios {
  on_new_machine(() => {
    check_concurrent("create s a=1", "create s b=2", reads: ["status s"])
  })
}

const decades = """
  photographer,country,year,title
  Abbott,USA,1932,Night view
  Abbott,USA,1935,Newsstand
  Chambi,Peru,1925,The giant
  Chambi,Peru,1931,Organist
  Fan Ho,China,1954,Approaching shadow
  Iturbide,Mexico,1979,Iguanas
  Keita,Mali,1956,Two women
  Keita,Mali,1959,Odalisque
  Keita,Mali,1950..1959,Studio proofs
  Keita,Mali,01955,Man with a flower
  Sidibe,Mali,1963,Christmas Eve
  Sidibe,Mali,c. 1955,Dancers
  Parks,USA,1956,Store front
  Parks,USA,1955,Boy with a June bug
  Fosso,Cameroon,2008,African spirits

  """

test "spans and choices are searched, tuned for and removed" with scenarios {
  on_new_machine(() => {
    _ = output_of("create p photographer=2 country=2 year=2 --field title")
    expect output_of("add p", decades) == "added 15 records\n"
    expect run_command("search p --span year=1930..1959") == CommandResult {
      stdout: """
        photographer,country,year,title
        Abbott,USA,1932,Night view
        Abbott,USA,1935,Newsstand
        Chambi,Peru,1931,Organist
        Fan Ho,China,1954,Approaching shadow
        Keita,Mali,1956,Two women
        Keita,Mali,1959,Odalisque
        Parks,USA,1955,Boy with a June bug
        Parks,USA,1956,Store front

        """,
      stderr: "found 8 records, reading 64 of 64 buckets\n",
    }

    expect output_of("tune p") == """
      no move would lower the reads
      15 records in 64 buckets
      bits: photographer=2 country=2 year=2
      1 search by year, with several values: 64.00 buckets on average
      expected reads: 64.00 buckets a search

      """

    terms = "country=Mali year=1956 --span year=1955..1956 country=USA year=1950..1959 country=Mali"
    expect run_command("search p {terms}") == CommandResult {
      stdout: """
        photographer,country,year,title
        Keita,Mali,1950..1959,Studio proofs
        Keita,Mali,1956,Two women
        Parks,USA,1955,Boy with a June bug
        Parks,USA,1956,Store front

        """,
      stderr: "found 4 records, reading 16 of 64 buckets\n",
    }

    expect output_of("tune p") == """
      photographer gives a bit to country: expected reads fall from 40.00 to 36.00
      no move would lower the reads
      15 records in 64 buckets
      bits: photographer=1 country=3 year=2
      1 search by country and year, with several values: 8.00 buckets on average
      1 search by year, with several values: 64.00 buckets on average
      expected reads: 36.00 buckets a search

      """

    expect output_of("remove p --span year=1925..1932 --span year=2000..2027")
      == "removed 4 records\n"
    expect run_command("remove p --span year=1501..2000 year=2008")
      == refusal("year is given more than 500 different values")
  })
}

test "after a bad span, a wrong column or too many values, nothing is removed or recorded"
    with scenarios {
  with_store(() => {
    before = read_file_bytes("s/pages")
    for command in ["search", "remove"] {
      for span in ["year=1960..1950", "year", "yeer=1950..1960", "year=0..999999999"] {
        outcome = run_command("{command} s country=Mali --span {span} year=1956")
        expect outcome.exit_code == 2 and outcome.stdout == ""
        expect outcome.stderr.contains(span[..4])
      }
    }

    expect read_file_bytes("s/pages") == before and read_file_bytes("s/tally") is none
  })
}

test "whatever fails, a remove by spans takes every match or none, even halfway" with scenarios {
  with_stopped_reshuffle(() => {
    check_all_or_nothing("remove p --span year=1931..1932 --span year=1955..1956", reads: [
      "search p", "check p",
    ])
  })
}

test "a repeated header keeps every row out, and other rows may have column names" with scenarios {
  with_store(() => {
    before = files_of_s()
    joined = "{header}Abbott,USA,1932,Untitled\nChambi,Peru,1925,The giant\n"
      + "{header}Keita,Mali,1956,Two women\n"
    expect run_command("add s", input: joined) == refusal("line 4 repeats the header")
    reordered = "\u{feff}{header}Parks,USA,1956,Store front\n"
      + "\u{feff}title,year,photographer,country\nIguanas,1979,Iturbide,Mexico\n"
    expect run_command("add s", input: reordered) == refusal("line 3 repeats the header")
    expect files_of_s() == before

    expect output_of("add s", "{header}Unknown,country,year,title\n") == "added 1 record\n"
  })
}

test "a stored record that looks like the header can be found and removed" with scenarios {
  with_store(() => {
    _ = output_of("add s", "{header}Unknown,country,year,title\n")
    _ = output_of("correct s photographer=Unknown --set photographer=photographer")
    expect output_of("search s photographer=photographer") == header + header
    expect output_of("remove s photographer=photographer") == "removed 1 record\n"
  })
}

const spreadsheet = [
  "title,year,photographer,orientation",
  "Night view,1932,Abbott,portrait",
  "Newsstand,1935,Abbott,landscape",
  "The giant,1925,Chambi,portrait",
  "Two women,1956,Keita,portrait",
  "Odalisque,1959,Keita,landscape",
  `"Store front, Mobile",1956,Parks,square`,
  "Look at me,,Sidibe,square",
  `"The ""twist""",1963,Sidibe,square`,
  "Two women,1956,Keita,portrait",
]

test "a spreadsheet's empty year is found, tuned for and corrected halfway" with scenarios {
  on_new_machine(files: [("in.csv", spreadsheet.join("\r\n") + "\r\n")], () => {
    expect output_of("create p photographer=4 orientation=1 year=1 --field title")
      == "created 64 buckets\n"
    expect output_of("add p in.csv") == "added 8 records, and skipped 1 already there\n"
    expect run_command("search p year=") == CommandResult {
      stdout: "photographer,orientation,year,title\nSidibe,square,,Look at me\n",
      stderr: "found 1 record, reading 32 of 64 buckets\n",
    }

    expect output_of("tune p --pairs 20 --groups 1") == """
      photographer gives a bit to year: expected reads fall from 32.00 to 16.00
      8 records in 64 buckets
      bits: photographer=4 orientation=1 year=1
      1 search by year: 22.00 buckets on average
      expected reads: 22.00 buckets a search
      reshuffling to photographer=3 orientation=1 year=2: 20 of 32 pairs done
      then expected reads: 16.00 buckets a search

      """

    expect output_of("correct p year= --set year=1962 --set orientation=portrait")
      == "corrected 1 record\n"
    expect run_command("search p year=1956 --span year=1962..1963") == CommandResult {
      stdout: """
        photographer,orientation,year,title
        Keita,portrait,1956,Two women
        Parks,square,1956,"Store front, Mobile"
        Sidibe,portrait,1962,Look at me

        """
        + `Sidibe,square,1963,"The ""twist"""`
        + "\n",
      stderr: "found 4 records, reading 60 of 64 buckets\n",
    }

    expect output_of("tune p") == """
      no spare bit would tell enough values of year apart
      8 records in 64 buckets
      bits: photographer=3 orientation=1 year=2
      1 search by year: 16 buckets each
      1 search by year, with several values: 48.00 buckets on average
      expected reads: 32.00 buckets a search

      """
    expect output_of("check p") == "sound: 8 records, and 2 in the fullest bucket\n"
  })
}
