// What the tests in command_tests/ share. They run the real main on a simulated machine.
import sim
import server/scenarios { CommandResult, read_file_bytes, run_command }

pub const header = "photographer,country,year,title\n"

pub const pictures = """
  photographer,country,year,title
  Chambi,Peru,1925,"Cusco, at dawn"
  Chambi,Peru,1931,Organist
  Keita,Mali,1956,Two women
  Sidibe,Mali,1963,Christmas Eve
  Sidibe,Mali,1956,The twist

  """

pub const create_command = "create s photographer=2 country=1 year=1 --field title"

pub fn on_new_machine(files: [(Str, [u8])] = [], scene: fn()) {
  scenarios.run(main, autostart: false, files: files, scene)
}

// Runs a scene on a machine that has the pictures in the store s. The file more.csv has two others,
// and one of those needs an overflow page.
pub fn with_store(scene: fn()) {
  more = "{header}Iturbide,Mexico,1979,Iguanas\nKeita,Mali,1959,{"long ".repeat(900)}\n"
  on_new_machine(files: [("more.csv", more)], () => {
    expect run_command(create_command) == CommandResult { stdout: "created 16 buckets\n" }
    expect run_command("add s", input: pictures) == CommandResult { stdout: "added 5 records\n" }
    scene()
  })
}

const shapes = """
  orientation,year,title
  portrait,1932,Night view
  landscape,1935,Newsstand
  portrait,1925,The giant
  landscape,1931,Organist
  portrait,1954,Approaching shadow
  portrait,1979,Iguanas
  portrait,1956,Two women
  landscape,1959,Odalisque
  square,1937,Portrait of space
  square,1956,Store front

  """

// Runs a scene on the store p, where a search by year has led to five pairs of a reshuffle.
pub fn with_stopped_reshuffle(scene: fn()) {
  on_new_machine(() => {
    expect output_of("create p orientation=2 year=2 --field title") == "created 16 buckets\n"
    expect output_of("add p", shapes) == "added 10 records\n"
    expect output_of("search p year=1956")
      == "orientation,year,title\nportrait,1956,Two women\nsquare,1956,Store front\n"
    expect output_of("tune p --pairs 5 --groups 1") == """
      orientation gives a bit to year: expected reads fall from 4.00 to 2.00
      10 records in 16 buckets
      bits: orientation=2 year=2
      1 search by year: 2.75 buckets on average
      expected reads: 2.75 buckets a search
      reshuffling to orientation=1 year=3: 5 of 8 pairs done
      then expected reads: 2.00 buckets a search

      """
    scene()
  })
}

// What a command prints. It has to succeed.
pub fn output_of(command: Str, input: Str = "") -> Text {
  outcome = run_command(command, input: input)
  expect outcome.exit_code == 0
  outcome.stdout
}

// What a store says of itself, its searches and its records. It has to be sound.
pub fn state_of(store: Str) -> Text {
  output_of("check {store}") + output_of("status {store}") + output_of("search {store}")
}

// Returns the files of the store s, to show that a command leaves them alone.
pub fn files_of_s() -> List<List<u8>?> {
  ["pages", "journal", "tally"].map(name => read_file_bytes("s/{name}"))
}

pub fn refusal(message: Str) -> CommandResult {
  CommandResult { exit_code: 2, stderr: "attrhash: {message}\n" }
}

// Runs `command`, and does `meanwhile` just before one of its file operations, each in turn.
pub fn interrupted(
  most_operations: Int,
  command: concurrent fn() -> CommandResult,
  meanwhile: concurrent fn(),
) -> CommandResult {
  operation = each(1..=most_operations)
  (outcome, interruption) = sim.pause_at_file_operation(operation, 1m, command, _ => meanwhile())
  if operation == most_operations { expect interruption is none }  // So none was left out.
  if interruption is none { meanwhile() }
  outcome
}
