import ./pages { Formats }

fn day(number: Int) -> Moment { Moment.epoch() + 24h * number }

test "pace is measured over one to fourteen days" {
  expect pace(10, day(99) - 1h, day(99)) == Pace { pages: 10, seconds: 86_400 }
  expect pace(10, day(96), day(99)) == Pace { pages: 10, seconds: 3 * 86_400 }
  expect pace(10, day(0), day(99)) == Pace { pages: 10, seconds: 14 * 86_400 }
  expect pace(10, day(96) - 1ms, day(99)) == Pace { pages: 10, seconds: 3 * 86_400 + 1 }
}

test "pages take as long as they have been taking" {
  expect Pace { pages: 10, seconds: 86_400 }.finish_time(30, day(1)) == day(4)
  expect Pace { pages: 7, seconds: 10 }.finish_time(1, day(1)) == day(1) + 2s
  expect Pace { pages: 0, seconds: 86_400 }.finish_time(1, day(1)) is none
  expect Pace { pages: 1, seconds: 14 * 86_400 }.finish_time(1_000_000, day(1)) is none
}

fn waiting(format: Format, chapter: Int, needed_by: Moment?) -> Unfinished {
  Unfinished {
    edition_id: 1,
    format,
    number: 1,
    chapter,
    holder: :nobody,
    needed_by,
    is_queued: false,
    is_stalled: false,
  }
}

test "work in hand comes first, then the earliest class, in a line for each format" {
  expect pages_to_pass([
    waiting(:braille, 1, none),
    waiting(:braille, 1, day(9)),
    waiting(:braille, 3, day(2)),
    waiting(:braille, 2, day(2)),
    waiting(:braille, 2, day(2)),
    Unfinished { ..waiting(:braille, 4, day(20)), holder: :proofreader },
    waiting(:audio, 1, day(30)),
  ]) == [6, 5, 4, 3, 3, 1, 1]
  expect pages_to_pass([]).is_empty()
}

test "a page that's being converted holds up the rest, but still waits for earlier classes" {
  expect pages_to_pass([
    Unfinished { ..waiting(:braille, 1, day(5)), holder: :converter },
    waiting(:braille, 2, day(2)),
    waiting(:braille, 3, day(9)),
  ]) == [2, 2, 3]
}

test "a reading is late if any page misses the class in every format that's accepted" {
  pages = [Outlook { braille: day(2), audio: day(6) }, Outlook { braille: day(5), audio: day(3) }]
  cases: List<(Formats, Int, Moment?, Bool)> = [
    ([:braille], 5, day(5), false),
    ([:braille], 4, day(5), true),
    ([:audio, :braille], 4, day(3), false),
    ([:text], 9_999, none, true),
  ]

  for (formats, class_day, expected_at, is_late) in cases {
    need = Need { first_page: 1, last_page: 2, formats, class_at: day(class_day) }
    expect forecast(need, pages) == Forecast { expected_at, is_late }
  }
}
