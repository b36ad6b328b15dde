// The command correct.
import tasks
import server/scenarios { CommandResult, check_all_or_nothing, read_file_bytes, run_command }
import ../main { on_new_machine, output_of, refusal, with_stopped_reshuffle, with_store }

const credits = """
  photographer,country,year,title,credit
  Abbott,USA,1932,Night veiw,Agency
  Abbott,USA,1935,Newsstand,Agency
  Chambi,Peru,1925,The giant,Agency
  Chambi,Peru,1931,Organist,"Estate, ref=7"
  Iturbide,Mexico,1979,Iguanas,Agency
  Keita,Mali,1956,Two wmen,Agency
  Keita,Mali,1959,Odalisque,
  Sidibe,Mali,1963,Christmas Eve,Agency
  Parks,USA,1956,Store front,Foundation

  """

const near_duplicates = """
  photographer,country,year,title
  Abbott,USA,1932,Untitled
  Abbott,USA,1935,Untitled
  Keita,Mali,1956,Two women
  Keyta,Mali,1956,Two women
  Sidibe,Mali,1962,Look at me
  Sidibe,Mali,1963,Christmas Eve
  Unknown,country,year,title

  """

fn would_lose(records: Str) -> CommandResult {
  refusal("that would lose {records}, by making some equal. Use remove for a true duplicate")
}

test "a correction sets columns in the records that it picks, and counts those that change"
    with scenarios {
  on_new_machine(() => {
    expect output_of("create p photographer=2 country=2 year=2 --field title --field credit")
      == "created 64 buckets\n"
    expect output_of("add p", credits) == "added 9 records\n"
    expect run_command("correct p photographer=Keita 'title=Two wmen' --set 'title=Two women'")
      == CommandResult { stdout: "corrected 1 record\n" }

    series = "country=Mali --set 'credit=Estate, ref=7' country=Peru --span year=1925..1959"
    expect output_of("correct p {series}") == "corrected 3 records\n"
    expect output_of("correct p {series}") == "corrected 0 records\n"
    expect output_of(
      "correct p --span year=1930..1932 credit=Agency --set credit= --set 'title=Night view'"
    ) == "corrected 1 record\n"
    expect output_of("correct p country=Chad --set credit=") == "corrected 0 records\n"
    expect run_command("correct p country=USA --set credit=Museum --set credit=Museum")
      == refusal("credit is set twice")
    expect run_command("correct p --set credit=Museum").exit_code == 2

    expect read_file_bytes("p/tally") is none
    expect output_of("search p") == """
      photographer,country,year,title,credit
      Abbott,USA,1932,Night view,
      Abbott,USA,1935,Newsstand,Agency
      Chambi,Peru,1925,The giant,"Estate, ref=7"
      Chambi,Peru,1931,Organist,"Estate, ref=7"
      Iturbide,Mexico,1979,Iguanas,Agency
      Keita,Mali,1956,Two women,"Estate, ref=7"
      Keita,Mali,1959,Odalisque,"Estate, ref=7"
      Parks,USA,1956,Store front,Foundation
      Sidibe,Mali,1963,Christmas Eve,Agency

      """
  })
}

test "a refused correction says why, and changes nothing" with scenarios {
  with_store(() => {
    before = read_file_bytes("s/pages")
    mistakes: List<(Text, Text)> = [
      ("--set title=A", "correct needs a term or a span"),
      ("country=Mali", "correct needs a --set"),
      ("country=Mali --set title=A --set", "--set needs a value"),
      ("country=Mali --set title=A --set year", `"year" isn't NAME=VALUE`),
      ("country=Mali --set title=A --set yeer=1", `there's no column "yeer"`),
      ("country=Mali --set title=A --set =1", `there's no column ""`),
      ("country=Mali --set title= --set year=1 --set title=A", "title is set twice"),
      ("Mali --set title=A", `"Mali" isn't NAME=VALUE`),
      ("land=Mali --set title=A", `there's no column "land"`),
      ("--span year=1960..1950 --set title=A", `"year=1960..1950" isn't a span`),
      ("--span year=1500..2000 --set title=A", "year is given more than 500 different values"),
    ]
    for (arguments, message) in mistakes {
      outcome = run_command("correct s {arguments}")
      expect outcome.exit_code == 2 and outcome.stdout == "" and outcome.stderr.contains(message)
      expect read_file_bytes("s/pages") == before and read_file_bytes("s/tally") is none
    }
  })
}

test "a correction that would make records equal is refused, picked or not" with scenarios {
  on_new_machine(() => {
    _ = output_of("create p photographer=2 country=2 year=2 --field title")
    expect output_of("add p", near_duplicates) == "added 7 records\n"
    before = read_file_bytes("p/pages")
    expect run_command("correct p country=USA country=Mali --set year=1963 --set title=Untitled")
      == would_lose("2 records")
    expect run_command("correct p photographer=Keyta --set photographer=Keita")
      == would_lose("1 record")
    expect read_file_bytes("p/pages") == before

    expect output_of("correct p photographer=Sidibe photographer=Abbott --set title=Untitled")
      == "corrected 2 records\n"
    expect output_of("search p")
      == near_duplicates.replace("Look at me", "Untitled").replace("Christmas Eve", "Untitled")
  })
}

test "whatever fails, a correction moves every record or none, even halfway" with scenarios {
  with_stopped_reshuffle(() => {
    // A title this long needs an overflow page.
    settings = "--set orientation=round --set title={"x".repeat(4100)}"
    picks = "orientation=portrait orientation=landscape --span year=1954..1959"
    check_all_or_nothing("correct p {picks} {settings}", reads: [
      "search p",
      "search p orientation=round",
      "check p",
    ])
  })
}

test "corrections and a search can run during a reshuffle, and none is lost" with scenarios {
  with_stopped_reshuffle(() => {
    commands: List<Text> = [
      "correct p year=1956 --set year=1957",
      "tune p --pairs 1",
      "correct p orientation=square --set orientation=round",
      "search p 'title=Store front'",
    ]
    outcomes = simulate(only: [], () => tasks.map(commands, command => run_command(command)))
    expect outcomes.all(outcome => outcome.exit_code == 0)
    expect outcomes[0].stdout == "corrected 2 records\n" and outcomes[2] == outcomes[0]
    expect outcomes[3].stdout.count("Store front") == 1
    expect output_of("search p year=1957")
      == "orientation,year,title\nportrait,1957,Two women\nround,1957,Store front\n"
    expect output_of("check p").starts_with("sound: 10 records")
  })
}
