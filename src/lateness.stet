// What it means for a reading to be late, in terms of the rows that the reports load. The claims in
// reports.stet use these, and none of them runs.
part of reports

// One page of an edition in one format.
spec data Sheet { edition_id: Int, number: Int, format: Format }

spec fn PassedPage.sheet(self) -> Sheet {
  Sheet { edition_id: @edition_id, number: @number, format: @format }
}

spec fn sheet_of(page: Unfinished) -> Sheet {
  Sheet { edition_id: page.edition_id, number: page.number, format: page.format }
}

// No sheet has two rows, which the page table's key sees to. No class is after the year 9999, which
// `syllabus.validate_class_at` does.
spec fn is_well_formed(workload: Workload) -> Bool {
  (every each in workload.open { each.request.class_at.ms() <= time.max_millis })
    and every at, page in workload.unfinished {
      not (any other in workload.passed { other.sheet() == sheet_of(page) })
        and not (any other in workload.unfinished[..at] { sheet_of(other) == sheet_of(page) })
    }
}

// Whether one of these rows has the sheet done by `limit`. An unfinished one is done when the staff
// have got through it and all that's ahead of it, unless it's stalled, or queued in a format that
// the office doesn't make.
spec fn is_done_by(
  workload: Workload,
  passed: [PassedPage],
  unfinished: [Unfinished],
  sheet: Sheet,
  limit: Moment,
) -> Bool {
  (workload.now <= limit and any page in passed { page.sheet() == sheet })
    or any page in unfinished {
      to_pass = forecast.pages_holding_up(workload.unfinished, page)
      sheet_of(page) == sheet
        and not page.is_stalled
        and (workload.made.has(page.format) or not page.is_queued)
        and workload.paces[Int(page.format)].gets_through(to_pass, workload.now, limit)
    }
}

spec fn is_readable_by(workload: Workload, request: Request, limit: Moment) -> Bool {
  every number in request.first_page..=request.last_page {
    any format in request.formats {
      sheet = Sheet { edition_id: request.edition_id, number, format }
      is_done_by(workload, workload.passed, workload.unfinished, sheet, limit)
    }
  }
}

spec fn will_be_late(workload: Workload, request: Request) -> Bool {
  not is_readable_by(workload, request, request.class_at)
}

// Whether one of its pages hasn't passed, and all the work that could supply it is stalled.
spec fn depends_on_stalled_work(workload: Workload, request: Request) -> Bool {
  any number in request.first_page..=request.last_page {
    every format in request.formats {
      sheet = Sheet { edition_id: request.edition_id, number, format }
      not (any page in workload.passed { page.sheet() == sheet })
        and not (any page in workload.unfinished {
          sheet_of(page) == sheet and not page.is_stalled
        })
    }
  }
}

// Whether one of its pages is begun in no accepted format, and queued in none that the office
// makes.
spec fn depends_on_unmade_format(workload: Workload, request: Request) -> Bool {
  any number in request.first_page..=request.last_page {
    every format in request.formats {
      sheet = Sheet { edition_id: request.edition_id, number, format }
      not (any page in workload.passed { page.sheet() == sheet })
        and every page in workload.unfinished {
          if sheet_of(page) == sheet { page.is_queued and not workload.made.has(format) }
        }
    }
  }
}

// Whether the books' outlooks say just what these rows do.
spec fn matches_rows(
  books: Map<Int, Book>,
  workload: Workload,
  passed: [PassedPage],
  unfinished: [Unfinished],
) -> Bool {
  every edition_id, book in books {
    every at, outlook in book.outlook {
      every format: Format {
        every limit: Moment {
          sheet = Sheet { edition_id, number: at + 1, format }
          if is_well_formed(workload) and limit.ms() <= time.max_millis {
            (outlook.get(format) is some(ready_at) and ready_at <= limit)
              == is_done_by(workload, passed, unfinished, sheet, limit)
          }
        }
      }
    }
  }
}
