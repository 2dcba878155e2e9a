// Gives out the students' classes among a page's formats, once those have been chosen.
part of plan

fn plan_page(demand: Demand, to_queue: [Format]) -> Deadlines {
  claim every need in demand.needs { serves(result, demand.made, demand.progress, need) }
  claim every need in demand.needs { hurries(result, demand.made, demand.progress, need) }
  claim every format: Format {
    if result.get(format) is not none {
      any need in demand.needs {
        is_reason(result, demand.made, demand.progress, need, format)
      }
    }
  }

  claim every format: Format {
    if result.get(format) is not none and not is_started(demand.progress, format) {
      any need in demand.needs { may_wait_for(need, demand.made, demand.progress, format) }
    }
  }

  claim every format: Format {
    if is_untouched(demand.progress) and result.get(format) is not none {
      any need in demand.needs { depends_on(result, demand.made, need, format) }
    }
  }

  proved require suits_everyone(to_queue, demand)

  // The queue is settled first. Otherwise a format that's hurried here would seem to serve some
  // other student, and cost them their place in the one that they were waiting for.
  queued = queue_page(demand, to_queue)
  var deadlines = queued
  for at, need in demand.needs {
    invariant every format: Format {
      is_queued_or_begun(deadlines, demand.progress, format)
          == is_queued_or_begun(queued, demand.progress, format)
        and if queued.get(format) is some(due) {
          deadlines.get(format) is some(now_due) and now_due <= due
        }
    }

    invariant if is_untouched(demand.progress) { deadlines == queued }

    invariant every done in demand.needs[..at] {
      hurries(deadlines, demand.made, demand.progress, done)
    }

    invariant every format: Format {
      if deadlines.get(format) is not none {
        any other in demand.needs {
          is_reason(deadlines, demand.made, demand.progress, other, format)
        }
      }
    }

    if demand.has_work_for(need) and not is_ready(demand.progress, need.formats) {
      hurry(edit deadlines, demand, need)
    }
  }

  deadlines
}

// Gives a student's class to all the begun work that they accept, and to the first of their usable
// formats that's begun or queued.
fn hurry(edit deadlines: Deadlines, demand: Demand, need: Need) {
  claim every format: Format {
    deadlines.get(format)
      == if need.formats.has(format)
          and (is_started(demand.progress, format)
            or is_first_usable(old deadlines, demand.made, demand.progress, need, format)) {
              some(min((old deadlines).get(format) else need.class_at, need.class_at))
            } else {
              (old deadlines).get(format)
            }
  }

  first = Format.all.first_where(format => {
    need.formats.has(format)
      and demand.can_use(need, format)
      and (is_started(demand.progress, format) or deadlines.get(format) is not none)
  })

  for format in Format.all {
    if first == format or (need.formats.has(format) and is_started(demand.progress, format)) {
      deadlines.set(format, min(deadlines.get(format) else need.class_at, need.class_at))
    }
  }
}

// Plans the page for the students who accept no format that it's been begun in.
fn queue_page(demand: Demand, to_queue: [Format]) -> Deadlines {
  claim every need in demand.needs {
    if not is_begun_for(need, demand.progress) {
      serves(result, demand.made, demand.progress, need)
    }
  }

  claim every format: Format {
    if result.get(format) is not none {
      any need in demand.needs {
        not is_begun_for(need, demand.progress) and depends_on(result, demand.made, need, format)
      }
    }
  }

  proved require suits_everyone(to_queue, demand)

  var deadlines = Deadlines {}
  loop {
    invariant every format: Format {
      if deadlines.get(format) is not none {
        to_queue.has(format) and any need in demand.needs {
          not is_begun_for(need, demand.progress)
            and is_first_of(to_queue, demand.made, need, format)
            and depends_on(deadlines, demand.made, need, format)
        }
      }
    }

    invariant every format: Format {
      if deadlines.get(format) is some(due) {
        comes_first(Deadline { format, class_at: due }, demand, to_queue, deadlines)
      }
    }

    decreases Format.all.count(format => deadlines.get(format) is none)

    next = next_deadline(demand, to_queue, deadlines) else return deadlines
    deadlines.set(next.format, next.class_at)
  }
}

// One entry of a page's Deadlines.
data Deadline { format: Format, class_at: Moment }

// The earlier class is settled first. Within one class it's braille, then audio, then text: a
// student's class only goes to their first format if none of their later ones has it already.
fn Deadline.is_settled_before(self, other: Deadline) -> Bool {
  @class_at < other.class_at or (@class_at == other.class_at and Int(@format) > Int(other.format))
}

// Returns the first deadline to settle for the students whom `deadlines` doesn't serve yet.
fn next_deadline(demand: Demand, to_queue: [Format], deadlines: Deadlines) -> Deadline? {
  claim if result is some(deadline) {
    comes_first(deadline, demand, to_queue, deadlines) and any need in demand.needs {
      is_waiting(need, demand, deadlines)
        and need.class_at == deadline.class_at
        and is_first_of(to_queue, demand.made, need, deadline.format)
    }
  } else {
    every need in demand.needs { not is_waiting(need, demand, deadlines) }
  }

  proved require suits_everyone(to_queue, demand)

  var next: Deadline? = none
  for need in demand.needs {
    if demand.has_work_for(need) { continue }
    is_served = need.formats.any(format => {
      demand.can_use(need, format) and deadlines.get(format) is some(due) and due <= need.class_at
    })

    if is_served { continue }
    format = Format.all.first_where(format => {
      need.formats.has(format) and to_queue.has(format) and demand.can_use(need, format)
    }) else never

    own = Deadline { format, class_at: need.class_at }
    if not (next is some(earlier) and earlier.is_settled_before(own)) { next = own }
  }

  next
}
