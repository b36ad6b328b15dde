// Whole sessions, in which each command works on what the last one left.
import server/scenarios { CommandResult, run_command }
import ../main { on_new_machine, output_of, refusal }

const decades = """
  photographer,country,year,title
  Abbott,USA,1932,Night view
  Abbott,USA,1935,Newsstand
  Chambi,Peru,1925,The giant
  Chambi,Peru,1931,Organist
  Fan Ho,China,1954,Approaching shadow
  Iturbide,Mexico,1979,Iguanas
  Keita,Mali,1956,Two women
  Keita,Mali,1959,Odalisque
  Keita,Mali,1950..1959,Studio proofs
  Keita,Mali,01955,Man with a flower
  Sidibe,Mali,1963,Christmas Eve
  Sidibe,Mali,c. 1955,Dancers
  Parks,USA,1956,Store front
  Parks,USA,1955,Boy with a June bug
  Fosso,Cameroon,2008,African spirits

  """

const spreadsheet = [
  "title,year,photographer,orientation",
  "Night view,1932,Abbott,portrait",
  "Newsstand,1935,Abbott,landscape",
  "The giant,1925,Chambi,portrait",
  "Two women,1956,Keita,portrait",
  "Odalisque,1959,Keita,landscape",
  `"Store front, Mobile",1956,Parks,square`,
  "Look at me,,Sidibe,square",
  `"The ""twist""",1963,Sidibe,square`,
  "Two women,1956,Keita,portrait",
]

test "spans and choices are searched, tuned for and removed" with scenarios {
  on_new_machine(() => {
    _ = output_of("create p photographer=2 country=2 year=2 --field title")
    expect output_of("add p", decades) == "added 15 records\n"
    expect run_command("search p --span year=1930..1959") == CommandResult {
      stdout: """
        photographer,country,year,title
        Abbott,USA,1932,Night view
        Abbott,USA,1935,Newsstand
        Chambi,Peru,1931,Organist
        Fan Ho,China,1954,Approaching shadow
        Keita,Mali,1956,Two women
        Keita,Mali,1959,Odalisque
        Parks,USA,1955,Boy with a June bug
        Parks,USA,1956,Store front

        """,
      stderr: "found 8 records, reading 64 of 64 buckets\n",
    }

    expect output_of("tune p") == """
      no move would lower the reads
      15 records in 64 buckets
      bits: photographer=2 country=2 year=2
      1 search by year, with several values: 64.00 buckets on average
      expected reads: 64.00 buckets a search

      """

    terms = "country=Mali year=1956 --span year=1955..1956 country=USA year=1950..1959 country=Mali"
    expect run_command("search p {terms}") == CommandResult {
      stdout: """
        photographer,country,year,title
        Keita,Mali,1950..1959,Studio proofs
        Keita,Mali,1956,Two women
        Parks,USA,1955,Boy with a June bug
        Parks,USA,1956,Store front

        """,
      stderr: "found 4 records, reading 16 of 64 buckets\n",
    }

    expect output_of("tune p") == """
      photographer gives a bit to country: expected reads fall from 40.00 to 36.00
      no move would lower the reads
      15 records in 64 buckets
      bits: photographer=1 country=3 year=2
      1 search by country and year, with several values: 8.00 buckets on average
      1 search by year, with several values: 64.00 buckets on average
      expected reads: 36.00 buckets a search

      """

    expect output_of("remove p --span year=1925..1932 --span year=2000..2027")
      == "removed 4 records\n"
    expect run_command("remove p --span year=1501..2000 year=2008")
      == refusal("year is given more than 500 different values")
  })
}

test "a spreadsheet's empty year is found, tuned for and corrected halfway" with scenarios {
  on_new_machine(files: [("in.csv", spreadsheet.join("\r\n") + "\r\n")], () => {
    expect output_of("create p photographer=4 orientation=1 year=1 --field title")
      == "created 64 buckets\n"
    expect output_of("add p in.csv") == "added 8 records, and skipped 1 already there\n"
    expect run_command("search p year=") == CommandResult {
      stdout: "photographer,orientation,year,title\nSidibe,square,,Look at me\n",
      stderr: "found 1 record, reading 32 of 64 buckets\n",
    }

    expect output_of("tune p --pairs 20 --groups 1") == """
      photographer gives a bit to year: expected reads fall from 32.00 to 16.00
      8 records in 64 buckets
      bits: photographer=4 orientation=1 year=1
      1 search by year: 22.00 buckets on average
      expected reads: 22.00 buckets a search
      reshuffling to photographer=3 orientation=1 year=2: 20 of 32 pairs done
      then expected reads: 16.00 buckets a search

      """

    expect output_of("correct p year= --set year=1962 --set orientation=portrait")
      == "corrected 1 record\n"
    expect run_command("search p year=1956 --span year=1962..1963") == CommandResult {
      stdout: """
        photographer,orientation,year,title
        Keita,portrait,1956,Two women
        Parks,square,1956,"Store front, Mobile"
        Sidibe,portrait,1962,Look at me

        """
        + `Sidibe,square,1963,"The ""twist"""`
        + "\n",
      stderr: "found 4 records, reading 60 of 64 buckets\n",
    }

    expect output_of("tune p") == """
      no spare bit would tell enough values of year apart
      8 records in 64 buckets
      bits: photographer=3 orientation=1 year=2
      1 search by year: 16 buckets each
      1 search by year, with several values: 48.00 buckets on average
      expected reads: 32.00 buckets a search

      """
    expect output_of("check p") == "sound: 8 records, and 2 in the fullest bucket\n"
  })
}
