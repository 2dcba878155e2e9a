// Decides which pages of an edition have to be made, in which formats, and for which class.
//
// A plan is made afresh from the open requests and the work that staff have started. It takes
// nothing from the last plan, so a cancellation or a change of syllabus needs no logic of its own.
import ./pages { ByFormat, Format, Need, Progress, is_ready, is_started }

// The class that a page is wanted for, in each format that someone is counting on. If staff haven't
// started the page in such a format, it belongs in the queue.
pub type Deadlines = ByFormat<Moment>

// For each format, how many pages of a chapter are going to exist in it whatever is planned.
type Habit = [Int; 3]

// A student's usable formats are those that they accept and the office makes. If it makes none of
// theirs, all that they accept are usable.
spec fn is_usable(need: Need, made: [Format], format: Format) -> Bool {
  need.formats.has(format)
    and (made.has(format) or every other in need.formats { not made.has(other) })
}

// Whether this student has nothing better to count on than `format`. Work that has been started is
// better than any that hasn't, whatever its format.
spec fn may_wait_for(need: Need, made: [Format], progress: Progress, format: Format) -> Bool {
  is_started(progress, format)
    or (is_usable(need, made, format)
      and every other in need.formats { not is_started(progress, other) })
}

// Whether the page is finished for this student, or work that they may wait for is wanted in time
// for their class.
spec fn serves(deadlines: Deadlines, made: [Format], progress: Progress, need: Need) -> Bool {
  any format in need.formats {
    progress.get(format) == some(:passed)
      or (may_wait_for(need, made, progress, format)
        and deadlines.get(format) is some(due)
        and due <= need.class_at)
  }
}

spec fn lacks(need: Need, progress: Progress) -> Bool {
  every format in need.formats { progress.get(format) != some(:passed) }
}

spec fn is_begun_for(need: Need, progress: Progress) -> Bool {
  any format in need.formats { is_started(progress, format) }
}

spec fn is_untouched(progress: Progress) -> Bool {
  every format: Format { not is_started(progress, format) }
}

spec fn is_queued_or_begun(deadlines: Deadlines, progress: Progress, format: Format) -> Bool {
  is_started(progress, format) or deadlines.get(format) is not none
}

// Whether `format` is the first of this student's usable ones in which the page is queued or begun.
spec fn is_first_usable(
  deadlines: Deadlines,
  made: [Format],
  progress: Progress,
  need: Need,
  format: Format,
) -> Bool {
  every other: Format {
    if Int(other) <= Int(format) {
      (other == format)
        == (is_usable(need, made, other) and is_queued_or_begun(deadlines, progress, other))
    }
  }
}

// Once a page that a student lacks is begun in a format that they accept, all such work is wanted
// by their class. So is their first usable format.
spec fn hurries(deadlines: Deadlines, made: [Format], progress: Progress, need: Need) -> Bool {
  every format in need.formats {
    if lacks(need, progress)
        and is_begun_for(need, progress)
        and (is_started(progress, format)
          or is_first_usable(deadlines, made, progress, need, format)) {
      deadlines.get(format) is some(due) and due <= need.class_at
    }
  }
}

// Whether this student is the reason for the page's deadline in `format`.
spec fn is_reason(
  deadlines: Deadlines,
  made: [Format],
  progress: Progress,
  need: Need,
  format: Format,
) -> Bool {
  need.formats.has(format)
    and deadlines.get(format) == some(need.class_at)
    and lacks(need, progress)
    and (may_wait_for(need, made, progress, format)
      or is_first_usable(deadlines, made, progress, need, format))
}

// Whether this student's class went to `format`, as the first of their usable formats that's
// queued, and none of their others is wanted by then anyway.
spec fn depends_on(deadlines: Deadlines, made: [Format], need: Need, format: Format) -> Bool {
  is_usable(need, made, format)
    and deadlines.get(format) == some(need.class_at)
    and every other: Format {
      if other != format and is_usable(need, made, other) and deadlines.get(other) is some(due) {
        Int(format) < Int(other) and need.class_at < due
      }
    }
}

// Returns the deadlines of each page, whatever the order of `needs`. `made` has the formats that
// the office makes, and `chapters` the chapter of each page.
pub fn plan(needs: [Need], made: [Format], pages: [Progress], chapters: [Int]) -> List<Deadlines> {
  claim result.size == pages.size

  // No student is left without a page, or has it scheduled for after their class. If it has been
  // started in a format that they accept, it's such work that has their class.
  claim every at in 0..pages.size {
    every need in needs {
      if need.first_page <= at + 1 <= need.last_page { serves(result[at], made, pages[at], need) }
    }
  }

  // Work that's begun in one format doesn't cost a student their place in the others.
  claim every at in 0..pages.size {
    every need in needs {
      if need.first_page <= at + 1 <= need.last_page { hurries(result[at], made, pages[at], need) }
    }
  }

  // If the office makes a format that a student accepts, none of their pages waits only in the
  // queue of one that it doesn't make.
  claim every at in 0..pages.size {
    every need in needs {
      if need.first_page <= at + 1 <= need.last_page
          and any format in made { need.formats.has(format) } {
        any format in need.formats {
          is_started(pages[at], format) or (made.has(format) and result[at].get(format) is not none)
        }
      }
    }
  }

  // No work is asked for that nobody needs, or sooner than they need it.
  claim every at in 0..pages.size {
    every format: Format {
      if result[at].get(format) is not none {
        any need in needs {
          need.first_page <= at + 1 <= need.last_page
            and is_reason(result[at], made, pages[at], need, format)
        }
      }
    }
  }

  // A student who can use work that's already started is never the reason to start more.
  claim every at in 0..pages.size {
    every format: Format {
      if result[at].get(format) is not none and not is_started(pages[at], format) {
        any need in needs {
          need.first_page <= at + 1 <= need.last_page
            and may_wait_for(need, made, pages[at], format)
        }
      }
    }
  }

  // Until a page is begun, it only has a class in a format if someone would miss that class
  // otherwise.
  claim every at in 0..pages.size {
    every format: Format {
      if is_untouched(pages[at]) and result[at].get(format) is not none {
        any need in needs {
          need.first_page <= at + 1 <= need.last_page and depends_on(result[at], made, need, format)
        }
      }
    }
  }

  require chapters.size == pages.size

  soonest = List.filled_by(pages.size, at => soonest_needs(needs, at + 1))
  ways = List.filled_by(pages.size, at => ways_to_queue(soonest[at], made, at + 1, pages[at]))
  habits = habits_of(pages, ways, chapters)
  List.filled_by(pages.size, at => {
    // The first of those that the chapter has most of, so that it stays in one job and one format.
    to_queue = ways[at].max_by(formats => weight(formats, habits[chapters[at]])) else never
    plan_page(soonest[at], made, at + 1, pages[at], to_queue)
  })
}

// Of the students who want the page and accept the same formats, the one with the earliest class
// can stand for them all. That leaves at most seven, however popular the page is.
fn soonest_needs(needs: [Need], page: Int) -> List<Need> {
  claim every kept in result { needs.has(kept) }
  claim every need in needs {
    if need.covers(page) {
      any kept in result {
        kept.covers(page) and kept.formats == need.formats and kept.class_at <= need.class_at
      }
    }
  }

  var soonest = List<Need>()
  for need in needs {
    if not need.covers(page) { continue }
    if soonest.find_where(kept => kept.formats == need.formats) is some(at) {
      if need.class_at < soonest[at].class_at { soonest[at] = need }
    } else {
      soonest.push(need)
    }
  }

  soonest
}

fn plan_page(
  needs: [Need],
  made: [Format],
  page: Int,
  progress: Progress,
  to_queue: [Format],
) -> Deadlines {
  claim every need in needs {
    if need.covers(page) { serves(result, made, progress, need) }
  }

  claim every need in needs {
    if need.covers(page) { hurries(result, made, progress, need) }
  }

  claim every format: Format {
    if result.get(format) is not none {
      any need in needs {
        need.covers(page) and is_reason(result, made, progress, need, format)
      }
    }
  }

  claim every format: Format {
    if result.get(format) is not none and not is_started(progress, format) {
      any need in needs {
        need.covers(page) and may_wait_for(need, made, progress, format)
      }
    }
  }

  claim every format: Format {
    if is_untouched(progress) and result.get(format) is not none {
      any need in needs { need.covers(page) and depends_on(result, made, need, format) }
    }
  }

  proved require suits_everyone(to_queue, needs, made, page, progress)

  // The queue is settled first. Otherwise a format that's hurried here would seem to serve some
  // other student, and cost them their place in the one that they were waiting for.
  queued = queue_page(needs, made, page, progress, to_queue)
  var deadlines = queued
  for at, need in needs {
    invariant every format: Format {
      is_queued_or_begun(deadlines, progress, format)
          == is_queued_or_begun(queued, progress, format)
        and if queued.get(format) is some(due) {
          deadlines.get(format) is some(now_due) and now_due <= due
        }
    }

    invariant if is_untouched(progress) { deadlines == queued }

    invariant every done in needs[..at] {
      if done.covers(page) { hurries(deadlines, made, progress, done) }
    }

    invariant every format: Format {
      if deadlines.get(format) is not none {
        any other in needs {
          other.covers(page) and is_reason(deadlines, made, progress, other, format)
        }
      }
    }

    if need.covers(page)
        and is_begun(progress, need.formats)
        and not is_ready(progress, need.formats) {
      hurry(edit deadlines, made, progress, need)
    }
  }

  deadlines
}

// Gives a student's class to all the begun work that they accept, and to the first of their usable
// formats that's begun or queued.
fn hurry(edit deadlines: Deadlines, made: [Format], progress: Progress, need: Need) {
  claim every format: Format {
    deadlines.get(format)
      == if need.formats.has(format)
          and (is_started(progress, format)
            or is_first_usable(old deadlines, made, progress, need, format)) {
              some(min((old deadlines).get(format) else need.class_at, need.class_at))
            } else {
              (old deadlines).get(format)
            }
  }

  first = Format.all.first_where(format => {
    need.formats.has(format)
      and can_use(need, made, format)
      and (is_started(progress, format) or deadlines.get(format) is not none)
  })

  for format in Format.all {
    if first == format or (need.formats.has(format) and is_started(progress, format)) {
      deadlines.set(format, min(deadlines.get(format) else need.class_at, need.class_at))
    }
  }
}

// Plans the page for the students who accept no format that it's been begun in.
fn queue_page(
  needs: [Need],
  made: [Format],
  page: Int,
  progress: Progress,
  to_queue: [Format],
) -> Deadlines {
  claim every need in needs {
    if need.covers(page) and not is_begun_for(need, progress) {
      serves(result, made, progress, need)
    }
  }

  claim every format: Format {
    if result.get(format) is not none {
      any need in needs {
        need.covers(page)
          and not is_begun_for(need, progress)
          and depends_on(result, made, need, format)
      }
    }
  }

  proved require suits_everyone(to_queue, needs, made, page, progress)

  var deadlines = Deadlines {}
  loop {
    invariant every format: Format {
      if deadlines.get(format) is not none {
        to_queue.has(format) and any need in needs {
          need.covers(page)
            and not is_begun_for(need, progress)
            and is_first_of(to_queue, made, need, format)
            and depends_on(deadlines, made, need, format)
        }
      }
    }

    invariant every format: Format {
      if deadlines.get(format) is some(due) {
        settled = Place { class_at: due, format }
        comes_first(settled, needs, made, page, progress, to_queue, deadlines)
      }
    }

    decreases Format.all.count(format => deadlines.get(format) is none)

    next = next_place(needs, made, page, progress, to_queue, deadlines) else return deadlines
    deadlines.set(next.format, next.class_at)
  }
}

// A class, and the format that it goes to.
data Place { class_at: Moment, format: Format }

// The earlier class is settled first. Within one class it's braille, then audio, then text: a
// student's class only goes to their first format if none of their later ones has it already.
fn Place.is_before(self, other: Place) -> Bool {
  @class_at < other.class_at or (@class_at == other.class_at and Int(@format) > Int(other.format))
}

// Whether `format` is the first of this student's usable ones that's in `to_queue`.
spec fn is_first_of(to_queue: [Format], made: [Format], need: Need, format: Format) -> Bool {
  every other: Format {
    if Int(other) <= Int(format) {
      (other == format) == (is_usable(need, made, other) and to_queue.has(other))
    }
  }
}

spec fn is_waiting(
  need: Need,
  made: [Format],
  page: Int,
  progress: Progress,
  deadlines: Deadlines,
) -> Bool {
  need.covers(page) and not is_begun_for(need, progress) and every format: Format {
    not (is_usable(need, made, format)
      and deadlines.get(format) is some(due)
      and due <= need.class_at)
  }
}

// Whether nobody who is still waiting has a place before this one.
spec fn comes_first(
  place: Place,
  needs: [Need],
  made: [Format],
  page: Int,
  progress: Progress,
  to_queue: [Format],
  deadlines: Deadlines,
) -> Bool {
  every need in needs {
    every format: Format {
      if is_waiting(need, made, page, progress, deadlines)
          and is_first_of(to_queue, made, need, format) {
        not Place { class_at: need.class_at, format }.is_before(place)
      }
    }
  }
}

// Returns the first place to settle for the students whom `deadlines` doesn't serve yet.
fn next_place(
  needs: [Need],
  made: [Format],
  page: Int,
  progress: Progress,
  to_queue: [Format],
  deadlines: Deadlines,
) -> Place? {
  claim if result is some(place) {
    comes_first(place, needs, made, page, progress, to_queue, deadlines) and any need in needs {
      is_waiting(need, made, page, progress, deadlines)
        and need.class_at == place.class_at
        and is_first_of(to_queue, made, need, place.format)
    }
  } else {
    every need in needs { not is_waiting(need, made, page, progress, deadlines) }
  }

  proved require suits_everyone(to_queue, needs, made, page, progress)

  var next: Place? = none
  for need in needs {
    if not need.covers(page) or is_begun(progress, need.formats) { continue }
    is_served = need.formats.any(format => {
      can_use(need, made, format) and deadlines.get(format) is some(due) and due <= need.class_at
    })

    if is_served { continue }
    format = Format.all.first_where(format => {
      need.formats.has(format) and to_queue.has(format) and can_use(need, made, format)
    }) else never

    place = Place { class_at: need.class_at, format }
    if not (next is some(earlier) and earlier.is_before(place)) { next = place }
  }

  next
}

fn is_begun(progress: Progress, formats: [Format]) -> Bool {
  formats.any(format => is_started(progress, format))
}

// Whether `format` is usable, for a student who accepts it.
fn can_use(need: Need, made: [Format], format: Format) -> Bool {
  made.has(format) or not need.formats.any(other => made.has(other))
}

// Every set of formats, with those that take the least work first.
const format_sets: List<List<Format>> = [
  [],
  [:text],
  [:audio],
  [:braille],
  [:text, :audio],
  [:text, :braille],
  [:audio, :braille],
  [:text, :audio, :braille],
]

// Returns each way of queuing the page in the fewest formats that give it to every student.
fn ways_to_queue(
  needs: [Need],
  made: [Format],
  page: Int,
  progress: Progress,
) -> List<List<Format>> {
  claim not result.is_empty()
  claim every formats in result { suits_everyone(formats, needs, made, page, progress) }

  var ways = List<List<Format>>()
  for formats in format_sets {
    if ways.first() is some(fewest) and fewest.size < formats.size { break }
    if suits_everyone(formats, needs, made, page, progress) { ways.push(formats) }
  }

  ways
}

fn weight(formats: [Format], habit: Habit) -> Int { formats.sum(format => habit[Int(format)]) }

fn suits_everyone(
  to_queue: [Format],
  needs: [Need],
  made: [Format],
  page: Int,
  progress: Progress,
) -> Bool {
  needs.all(need => {
    not need.covers(page) or need.formats.any(format => {
      is_started(progress, format) or (to_queue.has(format) and can_use(need, made, format))
    })
  })
}

// A page counts for a format if it's been started in it, or if each of its `ways` includes it.
fn habits_of(pages: [Progress], ways: [List<List<Format>>], chapters: [Int]) -> Map<Int, Habit> {
  var habits = Map<Int, Habit>()
  for at, progress in pages {
    edit habit = habits.get_or_insert(chapters[at], [0; 3])
    for format in Format.all {
      if is_started(progress, format) or ways[at].all(formats => formats.has(format)) {
        habit[Int(format)] += 1
      }
    }
  }

  habits
}
