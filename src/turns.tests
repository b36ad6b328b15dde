import clock { FakeRandom }
import sim
import system { FakeDisk }
import tasks
import ./page_file { PageFile, create_old }
import ./store_folder { find_store }

with Fs, Disk, FileInfo, FileControl = FakeDisk.new()

// A run that arrives at some time, and then takes turns with no pause between them.
data Run { access: Access, arrival: Duration, turns: Size, turn_length: Duration = 400ms }

data Turn { access: Access, asked: MonotonicTime, began: MonotonicTime, ended: MonotonicTime }

// Returns the turns of each run.
fn take_turns(runs: [Run]) -> List<List<Turn>> {
  create_old()
  tasks.map(runs, run => {
    _ = tasks.sleep(run.arrival)
    var turns = List<Turn>()
    for _ in 0..run.turns {
      asked = Clock.monotonic()
      folder = find_store()
      _pages = PageFile.open(folder, run.access)
      began = Clock.monotonic()
      _ = tasks.sleep(run.turn_length)
      turns.push(Turn { access: run.access, asked, began, ended: Clock.monotonic() })
    }

    turns
  })
}

// Returns how long each run waited for its first turn.
fn first_waits(runs: [Run]) -> List<Duration> {
  take_turns(runs).map(turns => turns[0].began - turns[0].asked)
}

test "a run that's waiting gets in before a writer's next turn" {
  waits = first_waits([
    Run { access: :writing, arrival: 0s, turns: 20 },
    Run { access: each(Access.all), arrival: 100ms, turns: 1 },
  ])
  expect 300ms <= waits[1] < 400ms
}

test "readers share their turns, but a stream of them doesn't keep a writer out" {
  waits = first_waits([
    Run { access: :reading, arrival: 0s, turns: 20 },
    Run { access: :reading, arrival: 100ms, turns: 20 },
    Run { access: :writing, arrival: 200ms, turns: 1 },
  ])
  expect waits[1] < 50ms  // The fake disk can take a little time.
  expect 300ms <= waits[2] < 400ms
}

test "all the readers that are waiting get in before a writer's next turn" {
  waits = first_waits(
    [Run { access: :writing, arrival: 0s, turns: 20 }]
      + List.filled_by(8, n => Run { access: :reading, arrival: 100ms + 1100us * n, turns: 1 })
  )
  expect waits[1..].all(wait => 250ms <= wait < 400ms)
}

test "a reader gets in after the turn that's under way, however many writers are waiting" {
  waits = first_waits(
    List.filled_by(4, n => Run { access: :writing, arrival: 20ms * n, turns: 5 })
      + [Run { access: :reading, arrival: 100ms, turns: 1 }]
  )
  expect 250ms <= waits[4] < 400ms
}

type Millis = Int where 0 <= it < 3000
type Arrivals = List<Millis> where it.size <= 12

// At worst a reader finds the writer waiting for other readers, and sits out their turn and its.
test "however many readers come, and whenever, none waits for two of a writer's turns" (
  arrivals: Arrivals,
) {
  readers = arrivals.map(at => Run { access: :reading, arrival: 1ms * at, turns: 1 })
  waits = first_waits([Run { access: :writing, arrival: 0s, turns: 8 }] + readers)
  expect waits.all(wait => wait < 400ms + 400ms + 100ms)  // A waiter only looks now and then.
}

// A waiter looks about every millisecond, and less often the longer it has waited. So several brief
// turns can pass between two of its looks.
table Pace | turn_length: Duration | turns: Size {
  brief    | 1ms                   | 12
  usual    | 100ms                 | 4
  long     | 60s                   | 1
}

type Early = Int where 0 <= it < 300
type Crowd = List<(Access, Early, Pace)> where it.size <= 8

fn expect_fair_turns(crowd: Crowd) {
  sim.set_max_delay(0ms)  // Or else the fake disk is so slow that no turn is brief.
  runs = crowd.map(((access, at, pace)) => {
    Run { access, arrival: 1ms * at, turns: pace.turns, turn_length: pace.turn_length }
  })

  turns = take_turns(runs).flat_map(own => copy own)
  writes = turns.filter(turn => turn.access is :writing)
  for turn in turns {
    // A writer's turn overlaps no other.
    expect writes.count(write => write.began < turn.ended and turn.began < write.ended)
      == Int(turn.access is :writing)
    if turn.access is :reading {
      expect writes.count(write => turn.asked < write.ended and write.began < turn.began) <= 1
    }
  }
}

test "whoever else comes, and whenever, a reader waits for one writer's turn at most" (
  crowd: Crowd,
  seed: u64,  // For the moments at which waiters look.
) {
  with Random = FakeRandom { seed } { expect_fair_turns(crowd) }
}

test "a reader that has waited long still doesn't miss its place between two brief turns" {
  expect_fair_turns([(:reading, 0, :long), (:writing, 50, :brief), (:reading, 100, :usual)])
}
