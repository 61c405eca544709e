// Requests that overlap. In most of these each of the database's replies takes a while, so a
// request is a series of steps, and a sweep starts another before, between and after each of them.
import concurrency_check { Call, Timing }
import keys { FakeKeys }
import tasks
import server/scenarios { TestClient, set_peer, wait }
import server/test_db
import ./helpers {
  add_controller, add_member, ask_for_key, catch_of, correct, dead_bulb, individuals,
  make_reads_slow, password_of, sheet_at, upload, with_key, with_trap,
}

with scenarios
with Keys, KeyChecks = FakeKeys.with_keys([("DATABASE_URL", "".bytes)])

const round_trip = 200ms

// Runs both at once. The second starts `lag` half round trips after the first, or if that's
// negative, before it.
fn staggered<A: Owned, B: Owned>(
  lag: Int,
  first: concurrent fn() -> A,
  second: concurrent fn() -> B,
) -> (A, B) {
  tasks.all(
    () => {
      wait(round_trip / 2 * max(-lag, 0))
      first()
    },
    () => {
      wait(round_trip / 2 * max(lag, 0))
      second()
    },
  )
}

// ## A change and a read

// A read of this many nights lasts for five pages.
const five_pages = 110

test "wherever an upload falls in a long read, the reads that follow it include it" {
  set_time_limit(120s)
  with_trap((root, site, trap) => {
    make_reads_slow("2026-06-01", five_pages, round_trip)

    var overlapping = Set<Int>()
    for lag in -10..=20 {
      // This ends the last round's results, so the first read has to work them out.
      upload(trap, "2026-06-01", catch_of(1))

      (during, after) = staggered(
        lag,
        () => individuals(root, site),
        () => {
          upload(trap, "2026-06-01", catch_of(2))
          individuals(root, site)
        },
      )

      expect (lag, after, individuals(root, site)) == (lag, 2, 2)
      overlapping.add(during)
    }

    // The sweep was wide enough for each of them to come first.
    expect overlapping == Set.of([1, 2])
  })
}

// Each shows whether the one moth that was caught is excluded.
type Route = richness | species | nights

fn is_counted(member: TestClient, shown: Route) -> Bool {
  match shown {
    :richness => individuals(member, "/sites/1") == 1
    :species => member.get("/sites/1/species").int_at("items.size") == 1
    :nights => sheet_at(member, "/sites/1/nights.csv")[1] == "Wytham|2026-06-01|1|1|1|1.00|0"
  }
}

test "wherever a correction comes or goes in a long read, the reads that follow it show that" {
  set_time_limit(5m)
  (shown, is_removal) = (each(Route.all), each(false, true))
  with_trap((root, _, trap) => {
    upload(trap, "2026-06-01", catch_of(1))
    make_reads_slow("2026-06-01", five_pages, round_trip)

    var overlapping = Set<Bool>()
    for lag in -16..=20 {
      // This ends the last round's results, so the first read has to work them out.
      exclusion = correct(root, "a", none)
      if not is_removal { expect root.delete(exclusion).status() == 204 }

      (during, (added, after)) = staggered(
        lag,
        () => is_counted(root, shown),
        () => {
          if is_removal { expect root.delete(exclusion).status() == 204 }
          path: Text? = if is_removal { none } else { correct(root, "a", none) }
          (path, is_counted(root, shown))
        },
      )

      expect (lag, after, is_counted(root, shown)) == (lag, is_removal, is_removal)
      overlapping.add(during)
      if added is some(path) { expect root.delete(path).status() == 204 }
    }

    expect overlapping.size == 2
  })
}

// ## The end of a key

// This takes no time, since it doesn't go over the scene's slow network.
fn stored_reports() -> List<Text> {
  test_db.read_rows().filter(row => row.table == "report").map(row => row.value)
}

type Ending = revoked | replaced

// Returns the reports as they are when that's answered.
fn end_key(root: TestClient, ending: Ending) -> List<Text> {
  match ending {
    :revoked => expect root.delete("/traps/1/key").status() == 204
    :replaced => expect ask_for_key(root, "/traps/1", password_of("root")).status() == 201
  }

  stored_reports()
}

test "wherever a key ends during an upload, nothing is saved after that's been answered" {
  set_time_limit(120s)
  ending = each(Ending.all)
  with_trap((root, site, _) => {
    var statuses = Set<Int>()
    for lag in -20..=12 {
      set_peer("sql", :ok)
      trap = with_key(ask_for_key(root, "/traps/1", password_of("root")))
      upload(trap, "2026-06-01", catch_of(1))
      before = stored_reports()

      set_peer("sql", :slow(round_trip))
      (reply, by_then) = staggered(
        lag,
        () => trap.put("/nights/2026-06-01", catch_of(2)),
        () => end_key(root, ending),
      )

      expect (lag, stored_reports()) == (lag, by_then)
      expect (lag, reply.status(), by_then == before, individuals(root, site)) is (_, 204, false, 2)
        | (_, 401, true, 1)
      statuses.add(reply.status())
    }

    expect statuses == Set.of([204, 401])
  })
}

test "wherever a key is replaced during a list of traps, that shows the old key or the new one" {
  set_time_limit(120s)
  with_trap((root, site, _) => {
    eve = add_member("eve", "ecologist")
    var makers = Set<Text>()
    for lag in -24..=12 {
      set_peer("sql", :ok)
      expect ask_for_key(eve, "/traps/1", password_of("eve")).status() == 201
      before = root.get("{site}/traps").body

      set_peer("sql", :slow(round_trip))
      (during, _) = staggered(lag, () => root.get("{site}/traps"), () => end_key(root, :replaced))
      expect during.body == before or during.body == root.get("{site}/traps").body
      makers.add(during.text_at("items.0.key.made_by"))
    }

    expect makers == Set.of(["eve", "root"])
  })
}

// ## Several callers

test "of several uploads for one night at once, just one is kept" {
  with_trap((root, site, trap) => {
    simulate(only: [], () => {
      _ = tasks.map_index(4, i => upload(trap, "2026-06-01", catch_of(1 << i)))
    })

    expect individuals(root, site) is 1 | 2 | 4 | 8
  })
}

test "results that are asked for after an upload include it, while other traps upload and read" {
  with_trap((root, site, north) => {
    traps = [north, add_controller(root, site, "South"), add_controller(root, site, "East")]
    simulate(only: [], () => {
      _ = tasks.map_index(traps.size, i => {
        _ = individuals(root, site)
        upload(traps[i], "2026-06-01", catch_of(1 << i))
        expect (individuals(root, site) & (1 << i)) != 0
      })
    })

    expect individuals(root, site) == 7
  })
}

type Trap = north | south
type Step = send(Trap) | send_failure(Trap) | ask | revoke(Trap)

// A caller pauses for that many half round trips before each step.
type Pause = Int where 0 <= it <= 5
type Turns = List<(Pause, Step)> where 1 <= it.size <= 5

// Each upload has its own power of two for `moths`, so a total says just which ones are in it.
type Request { step: Step, moths: Int }

// These have an item for each trap.
type Model { moths: [Int; 2] = [0; 2], has_key: [Bool; 2] = [true; 2] }

// Takes the step, and returns the total that it should show, or its status.
fn Model.answer(edit self, request: Request) -> Int {
  match request.step {
    :send(trap) | :send_failure(trap) => {
      if not @has_key[Int(trap)] { return 401 }
      @moths[Int(trap)] = if request.step is :send(_) { request.moths } else { 0 }
      204
    }
    :ask => @moths.sum()
    :revoke(trap) => {
      @has_key[Int(trap)] = false
      204
    }
  }
}

fn servers_answer(root: TestClient, traps: [TestClient], request: Request) -> Int {
  match request.step {
    :send(trap) => traps[Int(trap)].put("/nights/2026-06-01", catch_of(request.moths)).status()
    :send_failure(trap) => traps[Int(trap)].put("/nights/2026-06-01", dead_bulb).status()
    :ask => individuals(root, "/sites/1")
    :revoke(trap) => root.delete("/traps/{Int(trap) + 1}/key").status()
  }
}

fn recorded(root: TestClient, traps: [TestClient], request: Request) -> Call<Request, Int> {
  call = concurrency_check.call(request, Timing {}, sent => servers_answer(root, traps, sent))
  expect call.result is not none
  call
}

test "uploads, reads and revocations that overlap act as if they came one at a time" (
  callers: [Turns; 3],
) {
  set_time_limit(120s)
  with_trap((root, site, north) => {
    traps = [north, add_controller(root, site, "South")]
    set_peer("sql", :slow(round_trip))

    var calls = tasks.map_index(callers.size, caller => {
      var made = List<Call<Request, Int>>()
      for turn, (pause, step) in callers[caller] {
        wait(round_trip / 2 * pause)
        made.push(recorded(root, traps, Request { step, moths: 1 << (5 * caller + turn) }))
      }

      made
    })

    calls.push([recorded(root, traps, Request { step: :ask, moths: 0 })])
    violation = concurrency_check.find_violation(
      Model {},
      concurrency_check.merge(calls),
      (model, call) => { call.result == some(model.answer(call.request)) },
    )
    expect violation is none
  })
}
