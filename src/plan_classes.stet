// Gives out the students' classes among a page's formats, once those have been chosen.
part of plan

fn plan_page(
  needs: [Need],
  made: [Format],
  page: Int,
  progress: Progress,
  to_queue: [Format],
) -> Deadlines {
  claim every need in needs {
    if need.covers(page) { serves(result, made, progress, need) }
  }

  claim every need in needs {
    if need.covers(page) { hurries(result, made, progress, need) }
  }

  claim every format: Format {
    if result.get(format) is not none {
      any need in needs {
        need.covers(page) and is_reason(result, made, progress, need, format)
      }
    }
  }

  claim every format: Format {
    if result.get(format) is not none and not is_started(progress, format) {
      any need in needs {
        need.covers(page) and may_wait_for(need, made, progress, format)
      }
    }
  }

  claim every format: Format {
    if is_untouched(progress) and result.get(format) is not none {
      any need in needs { need.covers(page) and depends_on(result, made, need, format) }
    }
  }

  proved require suits_everyone(to_queue, needs, made, page, progress)

  // The queue is settled first. Otherwise a format that's hurried here would seem to serve some
  // other student, and cost them their place in the one that they were waiting for.
  queued = queue_page(needs, made, page, progress, to_queue)
  var deadlines = queued
  for at, need in needs {
    invariant every format: Format {
      is_queued_or_begun(deadlines, progress, format)
          == is_queued_or_begun(queued, progress, format)
        and if queued.get(format) is some(due) {
          deadlines.get(format) is some(now_due) and now_due <= due
        }
    }

    invariant if is_untouched(progress) { deadlines == queued }

    invariant every done in needs[..at] {
      if done.covers(page) { hurries(deadlines, made, progress, done) }
    }

    invariant every format: Format {
      if deadlines.get(format) is not none {
        any other in needs {
          other.covers(page) and is_reason(deadlines, made, progress, other, format)
        }
      }
    }

    if need.covers(page)
        and is_begun(progress, need.formats)
        and not is_ready(progress, need.formats) {
      hurry(edit deadlines, made, progress, need)
    }
  }

  deadlines
}

// Gives a student's class to all the begun work that they accept, and to the first of their usable
// formats that's begun or queued.
fn hurry(edit deadlines: Deadlines, made: [Format], progress: Progress, need: Need) {
  claim every format: Format {
    deadlines.get(format)
      == if need.formats.has(format)
          and (is_started(progress, format)
            or is_first_usable(old deadlines, made, progress, need, format)) {
              some(min((old deadlines).get(format) else need.class_at, need.class_at))
            } else {
              (old deadlines).get(format)
            }
  }

  first = Format.all.first_where(format => {
    need.formats.has(format)
      and can_use(need, made, format)
      and (is_started(progress, format) or deadlines.get(format) is not none)
  })

  for format in Format.all {
    if first == format or (need.formats.has(format) and is_started(progress, format)) {
      deadlines.set(format, min(deadlines.get(format) else need.class_at, need.class_at))
    }
  }
}

// Plans the page for the students who accept no format that it's been begun in.
fn queue_page(
  needs: [Need],
  made: [Format],
  page: Int,
  progress: Progress,
  to_queue: [Format],
) -> Deadlines {
  claim every need in needs {
    if need.covers(page) and not is_begun_for(need, progress) {
      serves(result, made, progress, need)
    }
  }

  claim every format: Format {
    if result.get(format) is not none {
      any need in needs {
        need.covers(page)
          and not is_begun_for(need, progress)
          and depends_on(result, made, need, format)
      }
    }
  }

  proved require suits_everyone(to_queue, needs, made, page, progress)

  var deadlines = Deadlines {}
  loop {
    invariant every format: Format {
      if deadlines.get(format) is not none {
        to_queue.has(format) and any need in needs {
          need.covers(page)
            and not is_begun_for(need, progress)
            and is_first_of(to_queue, made, need, format)
            and depends_on(deadlines, made, need, format)
        }
      }
    }

    invariant every format: Format {
      if deadlines.get(format) is some(due) {
        settled = Place { class_at: due, format }
        comes_first(settled, needs, made, page, progress, to_queue, deadlines)
      }
    }

    decreases Format.all.count(format => deadlines.get(format) is none)

    next = next_place(needs, made, page, progress, to_queue, deadlines) else return deadlines
    deadlines.set(next.format, next.class_at)
  }
}

// A class, and the format that it goes to.
data Place { class_at: Moment, format: Format }

// The earlier class is settled first. Within one class it's braille, then audio, then text: a
// student's class only goes to their first format if none of their later ones has it already.
fn Place.is_before(self, other: Place) -> Bool {
  @class_at < other.class_at or (@class_at == other.class_at and Int(@format) > Int(other.format))
}

// Returns the first place to settle for the students whom `deadlines` doesn't serve yet.
fn next_place(
  needs: [Need],
  made: [Format],
  page: Int,
  progress: Progress,
  to_queue: [Format],
  deadlines: Deadlines,
) -> Place? {
  claim if result is some(place) {
    comes_first(place, needs, made, page, progress, to_queue, deadlines) and any need in needs {
      is_waiting(need, made, page, progress, deadlines)
        and need.class_at == place.class_at
        and is_first_of(to_queue, made, need, place.format)
    }
  } else {
    every need in needs { not is_waiting(need, made, page, progress, deadlines) }
  }

  proved require suits_everyone(to_queue, needs, made, page, progress)

  var next: Place? = none
  for need in needs {
    if not need.covers(page) or is_begun(progress, need.formats) { continue }
    is_served = need.formats.any(format => {
      can_use(need, made, format) and deadlines.get(format) is some(due) and due <= need.class_at
    })

    if is_served { continue }
    format = Format.all.first_where(format => {
      need.formats.has(format) and to_queue.has(format) and can_use(need, made, format)
    }) else never

    place = Place { class_at: need.class_at, format }
    if not (next is some(earlier) and earlier.is_before(place)) { next = place }
  }

  next
}
