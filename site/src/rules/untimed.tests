test "an untimed record has no time until a ride gets at least as many home" {
  var logbook = Logbook {}, untimed = UntimedRecords {}
  untimed.note(:sundae, 42)
  expect note_against_both(edit logbook, untimed, :sundae, Record { home: 41, ticks: 100 }) is none
  expect best_of_both(logbook, untimed, :sundae) == Record { home: 42 }

  (home, news) = each((42, News.set), (43, News.beaten(Record { home: 42 })))
  expect note_against_both(edit logbook, untimed, :sundae, Record { home, ticks: 9000 }) == news
  expect best_of_both(logbook, untimed, :sundae) == Record { home, ticks: 9000 }
}

test "a better record from the untimed game doesn't borrow a worse ride's time" {
  var logbook = Logbook {}, untimed = UntimedRecords {}
  _ = note_against_both(edit logbook, untimed, :sundae, Record { home: 10, ticks: 5000 })
  untimed.note(:sundae, 63)
  expect best_of_both(logbook, untimed, :sundae) == Record { home: 63 }
}
