// These tests run the real main on a simulated network, disk and clock.
import tasks
import server/scenarios {
  checkpoint, kill, power_loss, send_sigterm, set_disk_fault, start, write_bytes,
}

with scenarios

fn with_server(scenario: fn()) {
  scenarios.run(main, settings: ["--listen", "127.0.0.1:8090"], scenario)
}

// Sends lines on the named connection, which stays open. Returns the reply, which is empty if there
// wasn't one.
fn send(connection: Str, lines: Str) -> Text {
  write_bytes(connection, "{lines}\n", 10s).bytes().utf8_lossy().trim_end()
}

test "a page that any station has reported is a rescan" {
  with_server(() => {
    expect send("a", "PAGE 1901-03-04 100 main 1") == "OK new"
    expect send("a", "PAGE 1901-03-04 100 main 2") == "OK new"
    expect send("b", "PAGE  1901-03-04\t0100 Main 01\r") == "OK rescan"
    expect send("b", "PAGE 1901-03-04 100 extra 1") == "OK new"
  })
}

test "an archivist reads the issues of a period" {
  with_server(() => {
    expect send("archivist", "ISSUES") == "OK 0"
    for page in [
      "9999-12-31 9 main 1",
      "1901-03-04 5 main 2",
      "0000-01-01 1 main 1",
      "1901-03-04 5 main 1",
    ] {
      expect send("station", "PAGE {page}") == "OK new"
    }

    expect send("archivist", "ISSUES 1901-03-04 1901-03-04")
      == "OK 1\nissue 1901-03-04 5 main pages=2"
    expect send("archivist", "ISSUES").lines() == [
      "OK 3",
      "issue 0000-01-01 1 main pages=1",
      "issue 1901-03-04 5 main pages=2",
      "issue 9999-12-31 9 main pages=1",
    ]
  })
}

test "an archivist hunts for what's lost in a period, and never for a holiday" {
  with_server(() => {
    issues = "01 98,02 99,04 100,05 191,06 102,08 103,11 105,12 106,13 107,14 108,15 109,16 110,18 111,19 112,20 113,21 114"
    for issue in issues.split(',') {
      for page in [1, 2] {
        expect send("a", "PAGE 1901-03-{issue} main {page}") == "OK new"
      }
    }

    expect send("a", "PAGE 1901-03-04 100 main 4") == "OK new"
    (pages, issue) = ("pages 1901-03-04 100 main lost=3", "issues 1901-03-09 numbers=104 count=1")
    expect send("b", "HUNT") == "OK 2\n{pages}\n{issue}"
    expect send("b", "HUNT 1901-03-04 1901-03-04") == "OK 1\n{pages}"
    expect send("b", "HUNT 1901-03-05 1901-03-08") == "OK 0"
    expect send("b", "HUNT 1901-03-09 1901-03-09") == "OK 1\n{issue}"
    expect send("b", "HOLIDAYS") == "OK 1\nholiday 1901-03-07 days=1"
  })
}

test "a bad request is told which part is wrong, and the client can carry on" {
  with_server(() => {
    for (line, reason) in [
      ("PAGE 1901-03-04 100 main", "arguments"),
      ("PAGE 1900-02-29 100 main 1", "date"),
      ("PAGE 1901-03-04 -1 main 1", "number"),
      ("PAGE 1901-03-04 1000000000 main 1", "number"),
      ("PAGE 1901-03-04 99999999999999999999 main 1", "number"),
      ("PAGE 1901-03-04 100 ma/in 1", "edition"),
      ("PAGE 1901-03-04 100 main 0", "page"),
      ("PAGE 1901-03-04 100 main 10000", "page"),
      ("ISSUES 1901-03-04", "arguments"),
      ("ISSUES 1901-03-04 1901-13-01", "date"),
      ("ISSUES 1901-03-04 1901-03-03", "order"),
      ("SERIES sunday", "arguments"),
      ("SERIES a_b c_d", "edition"),
      ("SERIES sunday {"s".repeat(33)}", "series"),
      ("VOLUME main", "arguments"),
      ("VOLUME c_d 1902-02-30", "series"),
      ("VOLUME main 1902-02-30", "date"),
      ("NOVOLUME main 1902-01-01 1903-01-01", "arguments"),
      ("NOVOLUME c_d 1902-02-30", "series"),
      ("NOVOLUME main 1902-02-30", "date"),
      ("LENGTH 1901-04-01 main", "arguments"),
      ("LENGTH 1901-02-30 a_b 0", "date"),
      ("LENGTH 1901-04-01 a_b 0", "edition"),
      ("LENGTH 1901-04-01 main 0", "page"),
      ("LENGTH 1901-04-01 main 10000", "page"),
      ("NOLENGTH 1901-04-01 main 4", "arguments"),
      ("NOLENGTH 1901-02-30 a_b", "date"),
      ("NOLENGTH 1901-04-01 a_b", "edition"),
      ("NUMBERINGS main", "arguments"),
    ] {
      expect send("a", line) == "ERR {reason}"
    }

    expect send("a", "PAGE 1901-03-04 100 main 1") == "OK new"
  })
}

test "a line that isn't a command closes the connection, and the lines after it aren't run" {
  with_server(() => {
    (line, reason) = each(("HELLO", "command"), ("PAGE {"9".repeat(300)}", "long"))
    reply = write_bytes("stranger", "{line}\nPAGE 1901-03-04 100 main 1\n", 5s)
    expect reply.bytes() == "ERR {reason}\n"
    expect reply.is_closed()
    expect send("a", "PAGE 1901-03-04 100 main 1") == "OK new"
  })
}

test "when stations report the same page at once, it's new to only one" {
  with_server(() => {
    replies = simulate(
      only: [],
      () => tasks.map_index(3, i => send("station-{i}", "PAGE 1901-03-04 100 main 1")),
    )
    expect replies.sorted() == ["OK new", "OK rescan", "OK rescan"]
  })
}

test "when stations scan one issue while archivists read, no page is lost or counted twice" {
  with_server(() => {
    expect send("a", "PAGE 1901-03-04 100 main 1") == "OK new"
    (_, readings) = simulate(
      only: [],
      () => tasks.all(
        () => tasks.map_index(4, i => send("station-{i}", "PAGE 1901-03-04 100 main {2 + i % 2}")),
        () => tasks.map_index(3, i => send("archivist-{i}", "ISSUES")),
      ),
    )

    possible = [1, 2, 3].map(count => "OK 1\nissue 1901-03-04 100 main pages={count}")
    expect readings.all(reading => possible.has(reading))
    expect send("a", "ISSUES") == possible[2]
  })
}

test "a page that can't be saved isn't confirmed" {
  with_server(() => {
    set_disk_fault(:full)
    expect send("a", "PAGE 1901-03-04 100 main 1") == "ERR down"
    set_disk_fault(:ok)
    expect send("a", "PAGE 1901-03-04 100 main 1") == "OK new"
  })
}

test "whatever fails, a confirmed page is kept" {
  with_server(() => {
    expect send("a", "PAGE 1901-03-04 100 main 1") == "OK new"
    reply = simulate(() => send("a", "PAGE 1901-03-04 100 main 2"))

    power_loss()
    start([])
    expect send("b", "PAGE 1901-03-04 100 main 1") == "OK rescan"
    again = send("b", "PAGE 1901-03-04 100 main 2")
    expect again == "OK rescan" or (again == "OK new" and reply != "OK new")
  })
}

test "declarations need no pages, and outlast the server" {
  with_server(() => {
    for line in ["VOLUME Sun 1902-01-05", "VOLUME main 1902-01-01", "SERIES sunday sun"] {
      expect send("a", line) == "OK changed"
    }

    for line in ["VOLUME sun 1902-01-05", "NOVOLUME sun 1903-01-04", "SERIES evening main"] {
      expect send("a", line) == "OK same"
    }

    kill()
    start([])
    expect send("b", "NUMBERINGS").lines()
      == ["OK 3", "series sunday sun", "volume main 1902-01-01", "volume sun 1902-01-05"]
    expect send("b", "HUNT") == "OK 0"
  })
}

test "lengths need no pages, outlast the server, and come last in NUMBERINGS" {
  with_server(() => {
    for line in [
      "LENGTH 1901-04-02 evening 8",
      "LENGTH 1901-04-01 main 6",
      "VOLUME main 1902-01-01",
    ] {
      expect send("a", line) == "OK changed"
    }

    for line in ["LENGTH 1901-04-01 MAIN 6", "NOLENGTH 1901-04-03 main"] {
      expect send("a", line) == "OK same"
    }

    kill()
    start([])
    expect send("b", "NUMBERINGS").lines() == [
      "OK 3",
      "volume main 1902-01-01",
      "length 1901-04-01 main 6",
      "length 1901-04-02 evening 8",
    ]
    expect send("b", "HUNT") == "OK 0"
  })
}

test "a length changes what another archivist hunts, until it's withdrawn" {
  with_server(() => {
    expect send("a", "PAGE 1901-04-01 124 main 1") == "OK new"
    expect send("a", "LENGTH 1901-04-01 Main 4") == "OK changed"
    expect send("b", "HUNT") == "OK 1\npages 1901-04-01 124 main lost=2..4"
    expect send("a", "NOLENGTH 1901-04-01 MAIN") == "OK changed"
    expect send("b", "HUNT") == "OK 1\npages 1901-04-01 124 main likely=2"
  })
}

test "when archivists declare the same thing at once, only one changes it" {
  with_server(() => {
    for line in [
      "SERIES sunday sun",
      "VOLUME sun 1902-01-05",
      "NOVOLUME sun 1902-01-05",
      "LENGTH 1901-04-01 main 9999",
      "NOLENGTH 1901-04-01 main",
    ] {
      replies = simulate(only: [], () => tasks.map_index(3, i => send("archivist-{i}", line)))
      expect replies.sorted() == ["OK changed", "OK same", "OK same"]
    }
  })
}

test "a declaration that can't be saved isn't confirmed" {
  with_server(() => {
    set_disk_fault(:full)
    expect send("a", "VOLUME main 1902-01-01") == "ERR down"
    set_disk_fault(:ok)
    expect send("a", "VOLUME main 1902-01-01") == "OK changed"
  })
}

test "whatever fails, a confirmed declaration is kept" {
  with_server(() => {
    expect send("a", "VOLUME main 1902-01-01") == "OK changed"
    expect send("a", "LENGTH 1901-04-01 main 4") == "OK changed"
    line = each(
      "SERIES sunday sun",
      "VOLUME sun 1902-01-05",
      "NOVOLUME main 1902-01-01",
      "LENGTH 1901-04-01 main 6",
      "NOLENGTH 1901-04-01 main",
    )
    reply = simulate(() => send("a", line))

    power_loss()
    start([])
    again = send("b", line)
    expect again == "OK same" or (again == "OK changed" and reply != "OK changed")
  })
}

test "a shutdown doesn't wait for an idle station" {
  with_server(() => {
    expect send("a", "PAGE 1901-03-04 100 main 1") == "OK new"
    since = checkpoint()
    send_sigterm()
    expect since.exit_codes() == [0]
    expect checkpoint().at - since.at < 1000
  })
}
