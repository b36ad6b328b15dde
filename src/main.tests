// What the tests in command_tests/ share. They run the real main on a simulated machine.
import sim
import server/scenarios {
  CommandResult, check_all_or_nothing, check_concurrent, read_file_bytes, run_command,
}

pub const header = "photographer,country,year,title\n"

pub const pictures = """
  photographer,country,year,title
  Chambi,Peru,1925,"Cusco, at dawn"
  Chambi,Peru,1931,Organist
  Keita,Mali,1956,Two women
  Sidibe,Mali,1963,Christmas Eve
  Sidibe,Mali,1956,The twist

  """

pub const create_command = "create s photographer=2 country=1 year=1 --field title"

pub fn on_new_machine(files: [(Str, [u8])] = [], scene: fn()) {
  scenarios.run(main, autostart: false, files: files, scene)
}

// Runs a scene on a machine that has the pictures in the store s. The file more.csv has two others,
// and one of those needs an overflow page.
pub fn with_store(scene: fn()) {
  more = "{header}Iturbide,Mexico,1979,Iguanas\nKeita,Mali,1959,{"long ".repeat(900)}\n"
  on_new_machine(files: [("more.csv", more)], () => {
    expect run_command(create_command) == CommandResult { stdout: "created 16 buckets\n" }
    expect run_command("add s", input: pictures) == CommandResult { stdout: "added 5 records\n" }
    scene()
  })
}

const shapes = """
  orientation,year,title
  portrait,1932,Night view
  landscape,1935,Newsstand
  portrait,1925,The giant
  landscape,1931,Organist
  portrait,1954,Approaching shadow
  portrait,1979,Iguanas
  portrait,1956,Two women
  landscape,1959,Odalisque
  square,1937,Portrait of space
  square,1956,Store front

  """

// Runs a scene on the store p, where a search by year has led to five pairs of a reshuffle.
pub fn with_stopped_reshuffle(scene: fn()) {
  on_new_machine(() => {
    expect output_of("create p orientation=2 year=2 --field title") == "created 16 buckets\n"
    expect output_of("add p", shapes) == "added 10 records\n"
    expect output_of("search p year=1956")
      == "orientation,year,title\nportrait,1956,Two women\nsquare,1956,Store front\n"
    expect output_of("tune p --pairs 5 --groups 1") == """
      orientation gives a bit to year: expected reads fall from 4.00 to 2.00
      10 records in 16 buckets
      bits: orientation=2 year=2
      1 search by year: 2.75 buckets on average
      expected reads: 2.75 buckets a search
      reshuffling to orientation=1 year=3: 5 of 8 pairs done
      then expected reads: 2.00 buckets a search

      """
    scene()
  })
}

// What a command prints. It has to succeed.
pub fn output_of(command: Str, input: Str = "") -> Text {
  outcome = run_command(command, input: input)
  expect outcome.exit_code == 0
  outcome.stdout
}

// What a store says of itself, its searches and its records. It has to be sound.
pub fn state_of(store: Str) -> Text {
  output_of("check {store}") + output_of("status {store}") + output_of("search {store}")
}

// Returns the files of the store s, to show that a command leaves them alone.
pub fn files_of_s() -> List<List<u8>?> {
  ["pages", "journal", "tally"].map(name => read_file_bytes("s/{name}"))
}

pub fn refusal(message: Str) -> CommandResult {
  CommandResult { exit_code: 2, stderr: "attrhash: {message}\n" }
}

// Runs `command`, and does `meanwhile` just before one of its file operations, each in turn.
pub fn interrupted(
  most_operations: Int,
  command: concurrent fn() -> CommandResult,
  meanwhile: concurrent fn(),
) -> CommandResult {
  operation = each(1..=most_operations)
  (outcome, interruption) = sim.pause_at_file_operation(operation, 1m, command, _ => meanwhile())
  if operation == most_operations { expect interruption is none }  // So none was left out.
  if interruption is none { meanwhile() }
  outcome
}

test "a search prints the matching records in order, and says what it read" with scenarios {
  with_store(() => {
    expect run_command("search s year=1956 country=Mali") == CommandResult {
      stdout: "{header}Keita,Mali,1956,Two women\nSidibe,Mali,1956,The twist\n",
      stderr: "found 2 records, reading 4 of 16 buckets\n",
    }

    expect run_command("search s 'title=Cusco, at dawn'").stdout
      == "{header}Chambi,Peru,1925,\"Cusco, at dawn\"\n"
    expect run_command("search s country=Chad")
      == CommandResult { stdout: header, stderr: "found 0 records, reading 8 of 16 buckets\n" }
  })
}

test "adding a record again changes nothing" with scenarios {
  with_store(() => {
    expect run_command("add s", input: "{pictures}Keita,Mali,1959,Odalisque\n").stdout
      == "added 1 record, and skipped 5 already there\n"
  })
}

test "one bad row keeps every row out" with scenarios {
  with_store(() => {
    before = run_command("search s")
    expect run_command("add s", input: "{header}Keita,Mali,1959,Odalisque\nKeita\n").exit_code == 2
    expect run_command("search s") == before
  })
}

test "remove needs a term, and takes only what matches" with scenarios {
  with_store(() => {
    expect run_command("remove s").exit_code == 2
    expect run_command("remove s country=Mali year=1956").stdout == "removed 2 records\n"
    expect run_command("search s country=Mali").stdout == "{header}Sidibe,Mali,1963,Christmas Eve\n"
    expect run_command("check s").stdout.starts_with("sound: 3 records")
  })
}

test "whatever fails, a store is made whole or not at all" with scenarios {
  on_new_machine(() => check_all_or_nothing(create_command, reads: ["search s"]))
}

test "whatever fails, an add stores every record or none" with scenarios {
  with_store(() => check_all_or_nothing("add s more.csv", reads: ["search s", "check s"]))
}

test "whatever fails, a remove takes every match or none" with scenarios {
  with_store(() => {
    expect run_command("add s more.csv").exit_code == 0
    check_all_or_nothing("remove s country=Mali", reads: ["search s", "check s"])
  })
}

table Concurrent | arguments: Str {
  add            | "add s more.csv"
  remove         | "remove s photographer=Keita"
  correct        | "correct s country=Mali --set photographer=Keita --set year=1959"
  search         | "search s country=Mali"
  span           | "search s --span year=1955..1959"
}

test "two commands at once act as if one ran after the other" (
  first: Concurrent,
  second: Concurrent,
) with scenarios {
  with_store(() => check_concurrent(first.arguments, second.arguments, reads: [
    "search s", "status s",
  ]))
}

test "of two creates at once, one makes the store and the other is refused" with scenarios {
  on_new_machine(() => {
    check_concurrent("create s a=1", "create s b=2", reads: ["status s"])
  })
}

test "whatever fails, a remove by spans takes every match or none, even halfway" with scenarios {
  with_stopped_reshuffle(() => {
    check_all_or_nothing("remove p --span year=1931..1932 --span year=1955..1956", reads: [
      "search p", "check p",
    ])
  })
}

test "a repeated header keeps every row out, and other rows may have column names" with scenarios {
  with_store(() => {
    before = files_of_s()
    joined = "{header}Abbott,USA,1932,Untitled\nChambi,Peru,1925,The giant\n"
      + "{header}Keita,Mali,1956,Two women\n"
    expect run_command("add s", input: joined) == refusal("line 4 repeats the header")
    reordered = "\u{feff}{header}Parks,USA,1956,Store front\n"
      + "\u{feff}title,year,photographer,country\nIguanas,1979,Iturbide,Mexico\n"
    expect run_command("add s", input: reordered) == refusal("line 3 repeats the header")
    expect files_of_s() == before

    expect output_of("add s", "{header}Unknown,country,year,title\n") == "added 1 record\n"
  })
}

test "a stored record that looks like the header can be found and removed" with scenarios {
  with_store(() => {
    _ = output_of("add s", "{header}Unknown,country,year,title\n")
    _ = output_of("correct s photographer=Unknown --set photographer=photographer")
    expect output_of("search s photographer=photographer") == header + header
    expect output_of("remove s photographer=photographer") == "removed 1 record\n"
  })
}
