// The words that the plan's claims use. None of them runs.
part of plan

// ## What a finished plan gives each student

// A student's usable formats are those that they accept and the office makes. If it makes none of
// theirs, all that they accept are usable.
spec fn is_usable(need: Need, made: [Format], format: Format) -> Bool {
  need.formats.has(format)
    and (made.has(format) or every other in need.formats { not made.has(other) })
}

// Whether this student has nothing better to count on than `format`. Work that has been started is
// better than any that hasn't, whatever its format.
spec fn may_wait_for(need: Need, made: [Format], progress: Progress, format: Format) -> Bool {
  is_started(progress, format)
    or (is_usable(need, made, format)
      and every other in need.formats { not is_started(progress, other) })
}

// Whether the page is finished for this student, or work that they may wait for is wanted in time
// for their class.
spec fn serves(deadlines: Deadlines, made: [Format], progress: Progress, need: Need) -> Bool {
  any format in need.formats {
    progress.get(format) == some(:passed)
      or (may_wait_for(need, made, progress, format)
        and deadlines.get(format) is some(due)
        and due <= need.class_at)
  }
}

spec fn lacks(need: Need, progress: Progress) -> Bool {
  every format in need.formats { progress.get(format) != some(:passed) }
}

spec fn is_begun_for(need: Need, progress: Progress) -> Bool {
  any format in need.formats { is_started(progress, format) }
}

spec fn is_untouched(progress: Progress) -> Bool {
  every format: Format { not is_started(progress, format) }
}

spec fn is_queued_or_begun(deadlines: Deadlines, progress: Progress, format: Format) -> Bool {
  is_started(progress, format) or deadlines.get(format) is not none
}

// Whether `format` is the first of this student's usable ones in which the page is queued or begun.
spec fn is_first_usable(
  deadlines: Deadlines,
  made: [Format],
  progress: Progress,
  need: Need,
  format: Format,
) -> Bool {
  every other: Format {
    if Int(other) <= Int(format) {
      (other == format)
        == (is_usable(need, made, other) and is_queued_or_begun(deadlines, progress, other))
    }
  }
}

// Once a page that a student lacks is begun in a format that they accept, all such work is wanted
// by their class. So is their first usable format.
spec fn hurries(deadlines: Deadlines, made: [Format], progress: Progress, need: Need) -> Bool {
  every format in need.formats {
    if lacks(need, progress)
        and is_begun_for(need, progress)
        and (is_started(progress, format)
          or is_first_usable(deadlines, made, progress, need, format)) {
      deadlines.get(format) is some(due) and due <= need.class_at
    }
  }
}

// Whether this student is the reason for the page's deadline in `format`.
spec fn is_reason(
  deadlines: Deadlines,
  made: [Format],
  progress: Progress,
  need: Need,
  format: Format,
) -> Bool {
  need.formats.has(format)
    and deadlines.get(format) == some(need.class_at)
    and lacks(need, progress)
    and (may_wait_for(need, made, progress, format)
      or is_first_usable(deadlines, made, progress, need, format))
}

// Whether this student's class went to `format`, as the first of their usable formats that's
// queued, and none of their others is wanted by then anyway.
spec fn depends_on(deadlines: Deadlines, made: [Format], need: Need, format: Format) -> Bool {
  is_usable(need, made, format)
    and deadlines.get(format) == some(need.class_at)
    and every other: Format {
      if other != format and is_usable(need, made, other) and deadlines.get(other) is some(due) {
        Int(format) < Int(other) and need.class_at < due
      }
    }
}

// ## While a page's classes are being settled

// Whether `format` is the first of this student's usable ones that's in `to_queue`.
spec fn is_first_of(to_queue: [Format], made: [Format], need: Need, format: Format) -> Bool {
  every other: Format {
    if Int(other) <= Int(format) {
      (other == format) == (is_usable(need, made, other) and to_queue.has(other))
    }
  }
}

// Whether this student has no begun work, and no usable format that's wanted by their class yet.
spec fn is_waiting(need: Need, demand: Demand, deadlines: Deadlines) -> Bool {
  not is_begun_for(need, demand.progress) and every format: Format {
    not (is_usable(need, demand.made, format)
      and deadlines.get(format) is some(due)
      and due <= need.class_at)
  }
}

// Whether nobody who is still waiting has a deadline that's settled before this one.
spec fn comes_first(
  deadline: Deadline,
  demand: Demand,
  to_queue: [Format],
  deadlines: Deadlines,
) -> Bool {
  every need in demand.needs {
    every format: Format {
      if is_waiting(need, demand, deadlines) and is_first_of(to_queue, demand.made, need, format) {
        not Deadline { format, class_at: need.class_at }.is_settled_before(deadline)
      }
    }
  }
}
