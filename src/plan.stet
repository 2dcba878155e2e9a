// Decides which pages of an edition have to be made, in which formats, and for which class.
//
// A plan is made afresh from the open requests and the work that staff have started. It takes
// nothing from the last plan, so a cancellation or a change of syllabus needs no logic of its own.
//
// plan_formats.stet chooses the formats that a page is queued in, and plan_classes.stet gives out
// the students' classes. plan_terms.stet defines the words that the claims use.
part plan_formats, plan_classes, plan_terms

import ./pages { ByFormat, Format, Need, Progress, is_ready, is_started }

// The class that a page is wanted for, in each format that someone is counting on. If staff haven't
// started the page in such a format, it belongs in the queue.
pub type Deadlines = ByFormat<Moment>

// What's asked of one page, and what there is to meet it with. Each of `needs` covers the page.
data Demand { needs: List<Need>, made: [Format], progress: Progress }

// Whether `format` is usable, for a student who accepts it.
fn Demand.can_use(self, need: Need, format: Format) -> Bool {
  @made.has(format) or not need.formats.any(other => @made.has(other))
}

// Whether staff have begun the page in a format that this student accepts.
fn Demand.has_work_for(self, need: Need) -> Bool {
  need.formats.any(format => is_started(@progress, format))
}

// Returns the deadlines of each page, whatever the order of `needs`. `made` has the formats that
// the office makes, and `chapters` the chapter of each page.
pub fn plan(needs: [Need], made: [Format], pages: [Progress], chapters: [Int]) -> List<Deadlines> {
  claim result.size == pages.size

  // No student is left without a page, or has it scheduled for after their class. If it has been
  // started in a format that they accept, it's such work that has their class.
  claim every at in 0..pages.size {
    every need in needs {
      if need.first_page <= at + 1 <= need.last_page { serves(result[at], made, pages[at], need) }
    }
  }

  // Work that's begun in one format doesn't cost a student their place in the others.
  claim every at in 0..pages.size {
    every need in needs {
      if need.first_page <= at + 1 <= need.last_page { hurries(result[at], made, pages[at], need) }
    }
  }

  // If the office makes a format that a student accepts, none of their pages waits only in the
  // queue of one that it doesn't make.
  claim every at in 0..pages.size {
    every need in needs {
      if need.first_page <= at + 1 <= need.last_page
          and any format in made { need.formats.has(format) } {
        any format in need.formats {
          is_started(pages[at], format) or (made.has(format) and result[at].get(format) is not none)
        }
      }
    }
  }

  // No work is asked for that nobody needs, or sooner than they need it.
  claim every at in 0..pages.size {
    every format: Format {
      if result[at].get(format) is not none {
        any need in needs {
          need.first_page <= at + 1 <= need.last_page
            and is_reason(result[at], made, pages[at], need, format)
        }
      }
    }
  }

  // A student who can use work that's already started is never the reason to start more.
  claim every at in 0..pages.size {
    every format: Format {
      if result[at].get(format) is not none and not is_started(pages[at], format) {
        any need in needs {
          need.first_page <= at + 1 <= need.last_page
            and may_wait_for(need, made, pages[at], format)
        }
      }
    }
  }

  // Until a page is begun, it only has a class in a format if someone would miss that class
  // otherwise.
  claim every at in 0..pages.size {
    every format: Format {
      if is_untouched(pages[at]) and result[at].get(format) is not none {
        any need in needs {
          need.first_page <= at + 1 <= need.last_page and depends_on(result[at], made, need, format)
        }
      }
    }
  }

  require chapters.size == pages.size

  demands = List.filled_by(pages.size, at => Demand {
    needs: soonest_needs(needs, at + 1),
    made,
    progress: pages[at],
  })

  ways = demands.map(demand => ways_to_queue(demand))
  counts = count_by_chapter(pages, ways, chapters)
  List.filled_by(pages.size, at => {
    plan_page(demands[at], commonest_way(ways[at], counts[chapters[at]]))
  })
}

// Of the students who want the page and accept the same formats, the one with the earliest class
// can stand for them all. That leaves at most seven, however popular the page is.
fn soonest_needs(needs: [Need], page: Int) -> List<Need> {
  claim every kept in result { needs.has(kept) and kept.covers(page) }
  claim every need in needs {
    if need.covers(page) {
      any kept in result {
        kept.formats == need.formats and kept.class_at <= need.class_at
      }
    }
  }

  var soonest = List<Need>()
  for need in needs {
    if not need.covers(page) { continue }
    if soonest.find_where(kept => kept.formats == need.formats) is some(at) {
      if need.class_at < soonest[at].class_at { soonest[at] = need }
    } else {
      soonest.push(need)
    }
  }

  soonest
}
