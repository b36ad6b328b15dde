// The command tune: moving bits, stopping halfway, and undoing a reshuffle.
import tasks
import server/scenarios { check_all_or_nothing, run_command }
import ../main { header, on_new_machine, output_of, with_stopped_reshuffle, with_store }

const keeps_its_bit = "orientation keeps its bit: giving it to year no longer saves reads\n"

const will_undo = "that no longer saves reads, so tune will undo it\n"

const probes: List<Text> = [
  "search s",
  "search s year=1956",
  "search s photographer=Sidibe year=1963",
]

fn answers() -> List<Text> { probes.map(probe => copy run_command(probe).stdout) }

// Like `with_store`, but the store has 40 more pictures, and people have been searching by year.
fn with_year_searches(scene: fn()) {
  with_store(() => {
    var rows = copy header
    for n in 0..40 {
      rows.add("Someone {n},Chad,{1900 + n % 20},{"wide ".repeat(n * 5)}\n")
    }

    expect run_command("add s", input: rows).exit_code == 0
    expect run_command("search s year=1956").stderr == "found 2 records, reading 8 of 16 buckets\n"
    scene()
  })
}

// Like `with_year_searches`, but six pairs have been dealt, and now people search by photographer.
fn with_changed_habits(scene: fn()) {
  with_year_searches(() => {
    expect run_command("tune s --pairs 6 --groups 1").exit_code == 0
    for _ in 0..5 { _ = run_command("search s photographer=Keita") }
    expect run_command("status s").stdout.ends_with("6 of 8 pairs done\n{will_undo}")
    scene()
  })
}

test "tune gives bits to what people search by, and follows when that changes" with scenarios {
  with_year_searches(() => {
    expect run_command("tune s").stdout == """
      photographer gives a bit to year: expected reads fall from 8.00 to 4.00
      no move would lower the reads
      45 records in 16 buckets
      bits: photographer=1 country=1 year=2
      1 search by year: 4 buckets each
      expected reads: 4.00 buckets a search

      """
    expect run_command("search s year=1956").stderr == "found 2 records, reading 4 of 16 buckets\n"

    // Two searches each way make a tie, and the third breaks it.
    for _ in 0..2 { _ = run_command("search s photographer=Keita") }
    expect run_command("tune s").stdout.starts_with("no move would lower the reads\n")
    _ = run_command("search s photographer=Keita")
    expect run_command("tune s").stdout
      .starts_with("year gives a bit to photographer: expected reads fall from 6.40 to 5.60\n")
  })
}

test "tune says when an attribute has too few values for another bit" with scenarios {
  with_store(() => {
    _ = run_command("remove s country=Peru")
    _ = run_command("search s country=Mali")
    expect run_command("tune s").stdout
      .starts_with("no spare bit would tell enough values of country apart\n")
  })
}

test "a reshuffle can stop halfway, and a later run finishes it" with scenarios {
  with_year_searches(() => {
    expect run_command("tune s --pairs 0").exit_code == 2
    expect run_command("tune s --pairs 2 --groups 2").stdout.ends_with("""
      reshuffling to photographer=1 country=1 year=2: 4 of 8 pairs done
      then expected reads: 4.00 buckets a search

      """)
    halfway = answers()
    expect run_command("check s").stdout.starts_with("sound: 45 records")
    expect run_command("tune s").stdout.contains("bits: photographer=1 country=1 year=2\n")
    expect answers() == halfway
  })
}

test "halfway through a reshuffle, status expects reads between the two layouts'" with scenarios {
  with_year_searches(() => {
    expect run_command("tune s --pairs 6 --groups 1").exit_code == 0
    expect run_command("status s").stdout == """
      45 records in 16 buckets
      bits: photographer=2 country=1 year=1
      1 search by year: 5.00 buckets on average
      expected reads: 5.00 buckets a search
      reshuffling to photographer=1 country=1 year=2: 6 of 8 pairs done
      then expected reads: 4.00 buckets a search

      """
  })
}

test "a group has 64 pairs, unless it's given another size" with scenarios {
  on_new_machine(() => {
    _ = run_command("create s a=7 b=1")
    _ = run_command("add s", input: "a,b\n" + List.filled_by(50, n => "x,{n}\n").join(""))
    _ = run_command("search s b=1")
    expect run_command("tune s --groups 1").stdout.contains("a=6 b=2: 64 of 128 pairs done")
  })
}

test "whatever fails in a reshuffle, every record is in one bucket and is found" with scenarios {
  with_year_searches(() => {
    before = answers()
    simulate(() => { _ = run_command("tune s --pairs 4") })
    expect answers() == before
    expect run_command("check s").stdout.starts_with("sound: 45 records")

    expect run_command("tune s").stdout.contains("bits: photographer=1 country=1 year=2\n")
    expect answers() == before
    expect run_command("check s").stdout.starts_with("sound: 45 records")
  })
}

test "whatever fails, even in its recovery, a group is dealt whole or not at all" with scenarios {
  with_year_searches(() => {
    expect run_command("tune s --pairs 4 --groups 1").exit_code == 0
    check_all_or_nothing("tune s --pairs 4 --groups 1", reads: ["search s", "status s", "check s"])
  })
}

test "searches, adds and two reshuffles can run at the same time" with scenarios {
  with_year_searches(() => {
    before = run_command("search s year=1956").stdout
    commands: List<Text> = [
      "tune s --pairs 2", "search s year=1956", "add s more.csv", "tune s --pairs 3",
    ]
    outcomes = simulate(only: [], () => tasks.map(commands, command => run_command(command)))
    expect outcomes.all(outcome => outcome.exit_code == 0)
    expect outcomes[1].stdout == before
    expect run_command("check s").stdout.starts_with("sound: 47 records")
    expect run_command("status s").stdout.contains("year=2\n3 searches by year")
  })
}

test "tune undoes a reshuffle that no longer saves reads" with scenarios {
  with_stopped_reshuffle(() => {
    expect output_of("search p orientation=square")
      == "orientation,year,title\nsquare,1937,Portrait of space\nsquare,1956,Store front\n"
    expect output_of("tune p --pairs 2 --groups 1")
      == """
        10 records in 16 buckets
        bits: orientation=2 year=2
        1 search by orientation: 5.50 buckets on average
        1 search by year: 3.25 buckets on average
        expected reads: 4.38 buckets a search
        reshuffling to orientation=1 year=3: 3 of 8 pairs done

        """
        + will_undo
    expect output_of("tune p") == keeps_its_bit + """
      no move would lower the reads
      10 records in 16 buckets
      bits: orientation=2 year=2
      1 search by orientation: 4 buckets each
      1 search by year: 4 buckets each
      expected reads: 4.00 buckets a search

      """
  })
}

test "with no searches a reshuffle is undone, and the last group counts like any other"
    with scenarios {
  with_stopped_reshuffle(() => {
    scenarios.remove_file("p/tally")
    start = "10 records in 16 buckets\nbits: orientation=2 year=2\nno searches are recorded\n"
    expect output_of("status p")
      == "{start}reshuffling to orientation=1 year=3: 5 of 8 pairs done\n{will_undo}"
    expect output_of("tune p --pairs {each(5, 6)} --groups 1") == keeps_its_bit + start
  })
}

test "a tie turns a reshuffle back, and a later search turns it forwards again" with scenarios {
  with_stopped_reshuffle(() => {
    for terms in ["year=1956", "orientation=square"] { _ = output_of("search p {terms}") }
    expect output_of("tune p --pairs 2 --groups 2").ends_with("1 of 8 pairs done\n{will_undo}")

    _ = output_of("search p year=1956")
    _ = output_of("remove p orientation=portrait")
    _ = output_of("remove p orientation=landscape")
    _ = output_of("remove p orientation=square")  // No value is left, but that isn't judged again.
    expect output_of("tune p").starts_with(
      "no move would lower the reads\n0 records in 16 buckets\nbits: orientation=1 year=3\n"
    )
  })
}

test "spans that gain nothing from a bit turn its reshuffle back" with scenarios {
  with_stopped_reshuffle(() => {
    scenarios.remove_file("p/tally")
    before = run_command("search p --span year=1920..1969")
    expect before.stderr == "found 9 records, reading 16 of 16 buckets\n"
    expect output_of("tune p") == keeps_its_bit + """
      no move would lower the reads
      10 records in 16 buckets
      bits: orientation=2 year=2
      1 search by year, with several values: 16.00 buckets on average
      expected reads: 16.00 buckets a search

      """
    expect run_command("search p --span year=1920..1969") == before
  })
}

test "once a reshuffle is undone, tune goes on to move the bit that now saves reads"
    with scenarios {
  with_stopped_reshuffle(() => {
    _ = output_of(
      "add p",
      "orientation,year,title\n" + List.filled_by(30, n => "{n},1,x\n").join(""),
    )
    for _ in 0..3 { _ = output_of("search p orientation=square") }
    expect output_of("tune p").starts_with(
      keeps_its_bit + "year gives a bit to orientation: expected reads fall from 4.00 to 3.50\n"
    )
  })
}

test "whatever fails, a group is dealt back whole or not at all" with scenarios {
  with_changed_habits(() => {
    check_all_or_nothing("tune s --pairs {each(2, 6)} --groups 1", reads: [
      "search s", "status s", "check s",
    ])
  })
}

test "searches, adds and two tunes can run while a reshuffle is undone" with scenarios {
  with_changed_habits(() => {
    before = run_command("search s photographer=Sidibe").stdout
    commands: List<Text> = [
      "tune s --pairs 1",
      "search s photographer=Sidibe",
      "add s more.csv",
      "tune s --pairs 2",
    ]
    outcomes = simulate(only: [], () => tasks.map(commands, command => run_command(command)))
    expect outcomes.all(outcome => outcome.exit_code == 0)
    expect outcomes[1].stdout == before
    expect outcomes.count(outcome => outcome.stdout.contains("photographer keeps its bit")) == 1
    expect run_command("check s").stdout.starts_with("sound: 47 records")
    expect run_command("status s").stdout.contains("bits: photographer=2 country=1 year=1\n")
  })
}
