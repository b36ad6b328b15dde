// The commands create, add, search and remove, alone, at the same time and when something fails.
import server/scenarios { CommandResult, check_all_or_nothing, check_concurrent, run_command }
import ../main {
  create_command, files_of_s, header, on_new_machine, output_of, pictures, refusal,
  with_stopped_reshuffle, with_store,
}

table Concurrent | arguments: Str {
  add            | "add s more.csv"
  remove         | "remove s photographer=Keita"
  correct        | "correct s country=Mali --set photographer=Keita --set year=1959"
  search         | "search s country=Mali"
  span           | "search s --span year=1955..1959"
}

test "a search prints the matching records in order, and says what it read" with scenarios {
  with_store(() => {
    expect run_command("search s year=1956 country=Mali") == CommandResult {
      stdout: "{header}Keita,Mali,1956,Two women\nSidibe,Mali,1956,The twist\n",
      stderr: "found 2 records, reading 4 of 16 buckets\n",
    }

    expect run_command("search s 'title=Cusco, at dawn'").stdout
      == "{header}Chambi,Peru,1925,\"Cusco, at dawn\"\n"
    expect run_command("search s country=Chad")
      == CommandResult { stdout: header, stderr: "found 0 records, reading 8 of 16 buckets\n" }
  })
}

test "adding a record again changes nothing" with scenarios {
  with_store(() => {
    expect run_command("add s", input: "{pictures}Keita,Mali,1959,Odalisque\n").stdout
      == "added 1 record, and skipped 5 already there\n"
  })
}

test "one bad row keeps every row out" with scenarios {
  with_store(() => {
    before = run_command("search s")
    expect run_command("add s", input: "{header}Keita,Mali,1959,Odalisque\nKeita\n").exit_code == 2
    expect run_command("search s") == before
  })
}

test "a repeated header keeps every row out, and other rows may have column names" with scenarios {
  with_store(() => {
    before = files_of_s()
    joined = "{header}Abbott,USA,1932,Untitled\nChambi,Peru,1925,The giant\n"
      + "{header}Keita,Mali,1956,Two women\n"
    expect run_command("add s", input: joined) == refusal("line 4 repeats the header")
    reordered = "\u{feff}{header}Parks,USA,1956,Store front\n"
      + "\u{feff}title,year,photographer,country\nIguanas,1979,Iturbide,Mexico\n"
    expect run_command("add s", input: reordered) == refusal("line 3 repeats the header")
    expect files_of_s() == before

    expect output_of("add s", "{header}Unknown,country,year,title\n") == "added 1 record\n"
  })
}

test "a stored record that looks like the header can be found and removed" with scenarios {
  with_store(() => {
    _ = output_of("add s", "{header}Unknown,country,year,title\n")
    _ = output_of("correct s photographer=Unknown --set photographer=photographer")
    expect output_of("search s photographer=photographer") == header + header
    expect output_of("remove s photographer=photographer") == "removed 1 record\n"
  })
}

test "remove needs a term, and takes only what matches" with scenarios {
  with_store(() => {
    expect run_command("remove s").exit_code == 2
    expect run_command("remove s country=Mali year=1956").stdout == "removed 2 records\n"
    expect run_command("search s country=Mali").stdout == "{header}Sidibe,Mali,1963,Christmas Eve\n"
    expect run_command("check s").stdout.starts_with("sound: 3 records")
  })
}

test "whatever fails, a store is made whole or not at all" with scenarios {
  on_new_machine(() => check_all_or_nothing(create_command, reads: ["search s"]))
}

test "whatever fails, an add stores every record or none" with scenarios {
  with_store(() => check_all_or_nothing("add s more.csv", reads: ["search s", "check s"]))
}

test "whatever fails, a remove takes every match or none" with scenarios {
  with_store(() => {
    expect run_command("add s more.csv").exit_code == 0
    check_all_or_nothing("remove s country=Mali", reads: ["search s", "check s"])
  })
}

test "whatever fails, a remove by spans takes every match or none, even halfway" with scenarios {
  with_stopped_reshuffle(() => {
    check_all_or_nothing("remove p --span year=1931..1932 --span year=1955..1956", reads: [
      "search p", "check p",
    ])
  })
}

test "two commands at once act as if one ran after the other" (
  first: Concurrent,
  second: Concurrent,
) with scenarios {
  with_store(() => check_concurrent(first.arguments, second.arguments, reads: [
    "search s", "status s",
  ]))
}

test "of two creates at once, one makes the store and the other is refused" with scenarios {
  on_new_machine(() => {
    check_concurrent("create s a=1", "create s b=2", reads: ["status s"])
  })
}
