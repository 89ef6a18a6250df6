fn timed(home: Int, ticks: Int) -> Record { Record { home, ticks } }

test "more riders home beats any time, less time beats as many riders, and a tie beats nothing" {
  var logbook = Logbook {}
  rides: List<(Record, News?, Record)> = [
    (timed(0, 12000), :set, timed(0, 12000)),
    (timed(10, 2000), :beaten(timed(0, 12000)), timed(10, 2000)),
    (timed(41, 3591), :beaten(timed(10, 2000)), timed(41, 3591)),
    (timed(40, 1), none, timed(41, 3591)),
    (timed(41, 3590), :beaten(timed(41, 3591)), timed(41, 3590)),
    (timed(41, 3590), none, timed(41, 3590)),
    (timed(41, 3591), none, timed(41, 3590)),
  ]
  for (ride, news, record) in rides {
    expect logbook.note(:trifle, ride, Records {}) == news
    expect logbook.best(:trifle, Records {}) == record
  }

  expect logbook.best(:sundae, Records {}) is none
}

test "an untimed record has no time until a ride gets at least as many home" {
  var logbook = Logbook {}, untimed = Records {}
  untimed.note(:sundae, 42)
  expect logbook.note(:sundae, timed(41, 100), untimed) is none
  expect logbook.best(:sundae, untimed) == Record { home: 42 }

  (home, news) = each((42, News.set), (43, News.beaten(Record { home: 42 })))
  expect logbook.note(:sundae, timed(home, 9000), untimed) == news
  expect logbook.best(:sundae, untimed) == timed(home, 9000)
}

test "a better record from the untimed game doesn't borrow a worse ride's time" {
  var logbook = Logbook {}, untimed = Records {}
  _ = logbook.note(:sundae, timed(10, 5000), untimed)
  untimed.note(:sundae, 63)
  expect logbook.best(:sundae, untimed) == Record { home: 63 }
}
