// A store whose folder is swapped or removed while a command runs.
import io
import server/scenarios { CommandResult, run_command }
import ../main { header, interrupted, on_new_machine, output_of, refusal, state_of, with_store }

const was_replaced = "the store was replaced or removed while this command ran"

fn move(from: Path, to: Path) {
  scenarios.main_host().run_function(() => io.rename(from, to))
}

fn make_store(store: Str, attributes: Str, mark: Str) {
  _ = output_of("create {store} {attributes}")
  _ = output_of("add {store}", "a,b,c\n" + List.filled_by(8, n => "{n},{n},{mark}\n").join(""))
  _ = output_of("search {store} b=1 c={mark}")
}

// Runs a scene with the stores s and new, which has more attributes. Each has a twin.
fn with_two_stores(scene: fn()) {
  on_new_machine(files: [("rows.csv", "a,b,c\n1,2,3\n")], () => {
    for name in ["s", "s_twin"] { make_store(name, "a=2 b=1 --field c", "old") }
    for name in ["new", "new_twin"] { make_store(name, "a=1 b=1 c=1", "new") }
    scene()
  })
}

table Opener | arguments: Str                    | most_operations: Int {
  add        | "add STORE rows.csv"              | 90
  search     | "search STORE a=1"                | 60
  remove     | "remove STORE b=1"                | 80
  correct    | "correct STORE b=1 --set a=9"     | 80
  status     | "status STORE"                    | 30
  tune       | "tune STORE --pairs 2 --groups 2" | 300
  check      | "check STORE"                     | 60
}

fn Opener.run(self, store: Str) -> CommandResult { run_command(@arguments.replace("STORE", store)) }

fn expect_one_store(command: Opener, keeps_old: Bool) {
  with_two_stores(() => {
    old_before = state_of("s")
    new_before = state_of("new")
    on_old = command.run("s_twin")
    on_new = command.run("new_twin")
    outcome = interrupted(
      command.most_operations,
      () => command.run("s"),
      () => {
        move("s", "old")
        if not keeps_old {
          scenarios.main_host().run_function(() => io.remove_tree("old"))
        }

        move("new", "s")
      },
    )

    if outcome == on_new and state_of("s") == state_of("new_twin") {
      if keeps_old { expect state_of("old") == old_before }
      return
    }

    expect state_of("s") == new_before
    if keeps_old {
      expect outcome == on_old and state_of("old") == state_of("s_twin")
    } else if outcome.exit_code == 0 {
      expect outcome.stdout == on_old.stdout
    } else {
      expect outcome.exit_code == 2 and outcome.stderr == refusal(was_replaced).stderr
    }
  })
}

test "a store that's swapped in during a correction keeps its records" with scenarios {
  with_store(() => {
    _ = output_of("create new photographer=2 country=1 year=1 --field title")
    _ = output_of("add new", "{header}Keita,Mali,1959,Odalisque\n")

    // The correction has opened the old store, and is waiting for its turn.
    turn = scenarios.main_host().run_function(() => io.lock("s/pages"))
    correction = scenarios.start_command("correct s year=1956 --set title=Fixed")
    scenarios.wait(10ms)
    move("s", "old")
    move("new", "s")
    _ = take turn

    outcome = interrupted(
      80,
      () => CommandResult { exit_code: correction.wait_for_exit(10m) else -1 },
      () => {
        _ = output_of("add s", "{header}Parks,USA,1932,Store front\n")
      },
    )

    expect output_of("search s")
      == "{header}Keita,Mali,1959,Odalisque\nParks,USA,1932,Store front\n"
    expect outcome.exit_code == 0 and output_of("search old").count("Fixed") == 2
  })
}

test "whenever a store is swapped, a command acts as if wholly before that or wholly after"
    with scenarios {
  set_time_limit(120s)
  expect_one_store(each(Opener.all), keeps_old: true)
}

test "whenever a store is removed and replaced, a command keeps to one, or says so" with scenarios {
  set_time_limit(120s)
  expect_one_store(each(Opener.all), keeps_old: false)
}

test "whenever a store is swapped in for one that's being made, it keeps its records"
    with scenarios {
  on_new_machine(() => {
    make_store("new", "a=1 b=1 c=1", "new")
    before = state_of("new")
    scenarios.main_host().run_function(() => io.make_folders("s"))
    outcome = interrupted(
      40,
      () => run_command("create s z=1"),
      () => {
        move("s", "old")
        move("new", "s")
      },
    )

    expect state_of("s") == before
    expect outcome == refusal("s isn't empty") or state_of("old").starts_with("sound: 0 records")
  })
}

test "tune stops if another store's files are moved into its folder" with scenarios {
  with_two_stores(() => {
    turn = scenarios.main_host().run_function(() => io.lock("s/pages"))
    tune = scenarios.start_command("tune s --pairs 1")
    scenarios.wait(10ms)
    for name in ["pages", "tally"] { move("new/{name}", "s/{name}") }
    _ = take turn

    expect tune.wait_for_exit(1m) == 2 and tune.stderr() == refusal(was_replaced).stderr
    expect state_of("s") == state_of("new_twin")
  })
}
