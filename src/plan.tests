import sim
import ./pages { Formats, PageNumber }

fn day(number: Int) -> Moment { Moment.epoch() + 24h * number }

fn need_of(first_page: PageNumber, last_page: PageNumber, formats: Formats, on_day: Int) -> Need {
  Need { first_page, last_page, formats, class_at: day(on_day) }
}

fn plan_one_page(needs: [Need], progress: Progress = Progress {}) -> Deadlines {
  plan(needs, Format.all, [progress], [1])[0]
}

test "overlapping requests share pages, which take the earlier class" {
  needs = [need_of(2, 3, [:braille], 1), need_of(1, 2, [:braille], 5)]
  expect plan(needs, Format.all, List.filled(4, Progress {}), [1, 1, 1, 1]) == [
    Deadlines { braille: day(5) },
    Deadlines { braille: day(1) },
    Deadlines { braille: day(1) },
    Deadlines {},
  ]
}

test "a page is made in the fewest formats that suit everyone" {
  needs = [need_of(1, 1, [:text, :braille], 1), need_of(1, 1, [:audio, :braille], 2)]
  expect plan_one_page(needs) == Deadlines { braille: day(1) }
  expect plan_one_page(needs[..1]) == Deadlines { text: day(1) }
}

test "a flexible student doesn't hurry a second format" {
  needs = [
    need_of(1, 1, [:braille], 1),
    need_of(1, 1, [:audio, :braille], 2),
    need_of(1, 1, [:audio], 9),
  ]

  expect plan_one_page(needs) == Deadlines { braille: day(1), audio: day(9) }
}

test "finished and started pages are reused" {
  needs = [need_of(1, 1, [:text, :audio, :braille], 1)]
  expect plan_one_page(needs, Progress { braille: :passed, text: :queued }) == Deadlines {}
  expect plan_one_page(needs, Progress { braille: :converting }) == Deadlines { braille: day(1) }
  expect plan_one_page(needs, Progress { text: :converting, audio: :proofreading })
    == Deadlines { text: day(1), audio: day(1) }
}

test "once a page is begun, a student also hurries their first usable format that's queued" {
  needs = [
    need_of(1, 1, [:text, :audio, :braille], 1),
    need_of(1, 1, [:text], 8),
    need_of(1, 1, [:audio], 9),
  ]
  expect plan_one_page(needs, Progress { braille: :converting })
    == Deadlines { text: day(1), audio: day(9), braille: day(1) }
  expect plan_one_page(needs, Progress { text: :converting })
    == Deadlines { text: day(1), audio: day(9) }
  expect plan(needs, [:audio, :braille], [Progress { braille: :converting }], [1])
    == [Deadlines { text: day(8), audio: day(1), braille: day(1) }]
}

test "a format that's hurried for a classmate doesn't take my class off my own" {
  needs = [
    need_of(1, 1, [:braille], 1),
    need_of(1, 1, [:audio, :braille], 2),
    need_of(1, 1, [:text, :audio], 3),
    need_of(1, 1, [:text], 9),
    need_of(1, 1, [:audio], 9),
  ]

  expect plan_one_page(needs) == Deadlines { text: day(3), audio: day(9), braille: day(1) }
  expect plan_one_page(needs, Progress { braille: :converting })
    == Deadlines { text: day(3), audio: day(2), braille: day(1) }
}

test "a chapter stays in one format where there's a choice" {
  needs = [need_of(1, 3, [:text, :braille], 1), need_of(2, 2, [:braille], 1)]
  expect plan(needs, Format.all, List.filled(3, Progress {}), [1, 1, 2])
    == [Deadlines { braille: day(1) }, Deadlines { braille: day(1) }, Deadlines { text: day(1) }]
}

test "a student only counts on the queue of a format that's made, unless none of theirs is" {
  needs = [need_of(1, 1, [:text], 1), need_of(1, 1, [:text, :braille], 2)]
  expect plan(needs, [:braille], [Progress {}], [1])
    == [Deadlines { text: day(1), braille: day(2) }]
  expect plan(needs[1..], [:audio], [Progress {}], [1]) == [Deadlines { text: day(2) }]
  expect plan(needs[1..], [:braille], [Progress { text: :passed }], [1]) == [Deadlines {}]
}

test "a chapter follows a student who has just one usable format, where they need it" {
  needs = [need_of(1, 1, [:audio, :braille], 1), need_of(2, 2, [:text, :braille], 1)]
  made = [Format.audio, :braille]
  expect plan(needs, made, [Progress {}, Progress {}], [1, 1])[0] == Deadlines { braille: day(1) }
  expect plan(needs, made, [Progress {}, Progress { text: :passed }], [1, 1])[0]
    == Deadlines { audio: day(1) }
}

// The set of formats that has a bit for each.
fn formats_in(bits: Int) -> List<Format> {
  Format.all.filter(format => ((bits >> Int(format)) & 1) == 1)
}

test "no smaller set of formats would do, for any mix of students" {
  for mix in 0..128 {
    wishes = [1, 2, 3, 4, 5, 6, 7].filter(bits => ((mix >> (bits - 1)) & 1) == 1).map(formats_in)
    planned = plan_one_page(wishes.map(formats => need_of(1, 1, formats, 1)))
    count = Format.all.count(format => planned.get(format) is not none)
    for bits in 0..8 {
      other = formats_in(bits)
      if wishes.all(formats => formats.any(format => other.has(format))) {
        expect count <= other.size
      }
    }
  }
}

// A small world, so that requests often overlap and share a class. It has a chapter of three pages
// and one of a single page.
type SmallPage = Int where 1 <= it <= 4
type ClassDay = Int where 1 <= it <= 2
type Choice = Int where 1 <= it <= 7  // a bit for each format
data Wish { from: SmallPage, to: SmallPage, choice: Choice, on_day: ClassDay }
data World { wishes: List<Wish>, made: Choice?, work: List<(SmallPage, Format, pages.Stage)> }

const small_chapters = [1, 1, 1, 2]

fn World.needs(self) -> List<Need> {
  @wishes.map(wish => {
    need_of(min(wish.from, wish.to), max(wish.from, wish.to), formats_in(wish.choice), wish.on_day)
  })
}

fn World.formats_made(self) -> List<Format> { formats_in(@made else 7) }

fn World.progress(self) -> List<Progress> {
  var progress = List.filled(4, Progress {})
  for (page, format, stage) in @work { progress[page - 1].set(format, stage) }
  progress
}

fn World.plan_for(self, needs: [Need]) -> List<Deadlines> {
  plan(needs, @formats_made(), @progress(), small_chapters)
}

test "the order in which students asked never changes the plan" (world: World) {
  var waiting = world.needs(), shuffled = List<Need>()
  while not waiting.is_empty() { shuffled.push(waiting.remove(Sim.below(waiting.size))) }
  expect world.plan_for(shuffled) == world.plan_for(world.needs())
}

test "any three students who want one page get the same plan in every order, beside any others" {
  for others in 0..8 {
    later = formats_in(others).map(format => need_of(1, 1, [format], 9))
    for mix in 0..7 * 7 * 7 {
      [a, b, c] = [mix % 7, mix / 7 % 7, mix / 49].map(at => need_of(1, 1, formats_in(at + 1), 1))
        else panic("there are three")

      // These two moves lead to every order.
      planned = plan_one_page([a, b, c] + later)
      expect plan_one_page([b, a, c] + later) == planned
      expect plan_one_page([b, c, a] + later) == planned
    }
  }
}

// ## A plain model of which formats are queued, from the words of NOTES.md

// Every way of queuing a page in the fewest formats, with text before audio before braille.
fn plain_ways(needs: [Need], made: [Format], page: Int, progress: Progress) -> List<List<Format>> {
  waiting = needs.filter(need => {
    need.first_page <= page <= need.last_page
      and not need.formats.any(each => has_work(progress, each))
  })

  usable = waiting.map(need => {
    both = need.formats.filter(format => made.has(format))
    if both.is_empty() { copy need.formats[..] } else { both }
  })

  ways = List.filled_by(8, formats_in)
    .filter(way => usable.all(formats => formats.any(format => way.has(format))))
  ways.filter(way => ways.all(other => way.size <= other.size))
}

fn has_work(progress: Progress, format: Format) -> Bool {
  progress.get(format) is not (none | some(:queued))
}

fn check_formats(needs: [Need], made: [Format], progress: [Progress], chapters: [Int]) {
  ways = List.filled_by(progress.size, at => plain_ways(needs, made, at + 1, progress[at]))
  for at, deadlines in plan(needs, made, progress, chapters) {
    var counts = [0; 3]
    for other, chapter in chapters {
      for format in Format.all {
        is_counted = has_work(progress[other], format) or ways[other].all(way => way.has(format))
        if chapter == chapters[at] and is_counted { counts[Int(format)] += 1 }
      }
    }

    best =
      ways[at].min_by(way => -way.sum(format => counts[Int(format)])) else panic("all three do")
    queued = Format.all.filter(
      format => deadlines.get(format) is not none and not has_work(progress[at], format)
    )
    expect queued == best
  }
}

test "each page takes the formats that its chapter has most of" (world: World) {
  check_formats(world.needs(), world.formats_made(), world.progress(), small_chapters)
}

test "two pages take their chapter's formats, for any students on one and any two on the other" {
  for mix in 0..128 {
    first = [1, 2, 3, 4, 5, 6, 7]
      .filter(bits => ((mix >> (bits - 1)) & 1) == 1)
      .map(bits => need_of(1, 1, formats_in(bits), 1))
    for pair in 0..7 * 7 {
      second = [pair % 7, pair / 7].map(at => need_of(2, 2, formats_in(at + 1), 1))
      check_formats(first + second, Format.all, [Progress {}, Progress {}], [1, 1])
    }
  }
}
