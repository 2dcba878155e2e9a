// Works out when pages will have passed proofreading, if the staff keep their current pace.
//
// Each format is a line of its own. The work that's in someone's hands holds up all of the rest,
// which follows in the order that it's handed out.

import sql { Row }
import time
import ./pages { ByFormat, Format, Need, PageNumber }

pub const pace_period = 24h * 14

// Staff passed this many pages of a format in this many seconds.
pub data Pace { pages: Size, seconds: Size }

// A format that was begun lately is measured from its first job. The period is at least a day,
// since an hour's output says little about a week's.
pub fn pace(passed_pages: Size, first_job_at: Moment, now: Moment) -> Pace {
  claim result.pages == passed_pages

  // Too short a period would flatter the staff, and too long a one would raise false alarms.
  spec elapsed = min(max(now.micros() - first_job_at.micros(), 86_400_000_000), 1_209_600_000_000)
  claim elapsed <= result.seconds * 1_000_000 < elapsed + 1_000_000

  period = (now - first_job_at).clamp(24h, pace_period)
  Pace { pages: passed_pages, seconds: period.micros().ceil_div(1_000_000) }
}

// Whether `count` pages fit in the whole seconds that are left before `limit`.
pub spec fn Pace.gets_through(self, count: Int, now: Moment, limit: Moment) -> Bool {
  seconds_left = (limit.micros() - now.micros()).floor_div(1_000_000)
  @pages > 0 and count * @seconds <= seconds_left * @pages
}

// Returns when `count` more pages will have passed, to the second. It's none if they never will,
// which includes after the last date that can be written.
pub fn Pace.finish_time(self, count: Size, now: Moment) -> Moment? {
  // The staff are never expected to work faster than they have been.
  claim if result is some(at) {
    @pages > 0 and (at.micros() - now.micros()) * @pages >= count * @seconds * 1_000_000
  }

  // Nor slower: it's the first second by which they'd be done, if that's before the year 10000.
  claim every limit: Moment {
    if limit.ms() <= time.max_millis {
      (result is some(at) and at <= limit) == @gets_through(count, now, limit)
    }
  }

  if @pages == 0 { return none }
  wait = try count.mul_div(@seconds, @pages, :ceiling)
  if wait > (time.max_millis - now.ms()) / 1_000 { return none }
  now + Duration.from_seconds(wait)
}

// Who has a page in their hands. Nobody does if it's queued, or waiting for a proofreader.
pub type Holder = nobody | converter | proofreader
pub Holder is Row

// A page that's queued, being converted or being proofread.
pub data Unfinished is Row {
  edition_id: Int,
  format: Format,
  number: PageNumber,
  chapter: Int,
  holder: Holder,
  needed_by: Moment?,
  is_queued: Bool,
  is_stalled: Bool,  // whether its job or its portion is
}

// Pages that are worked on together, so that none can be counted on until all are done. Batches
// sort in the order that work is handed out.
type Batch = (Int, Moment, Int, Int)

fn Unfinished.batch(self) -> Batch {
  due = @needed_by else return (1, Moment.epoch(), @edition_id, @chapter)
  (0, due, @edition_id, @chapter)
}

// One format's work: how many pages are in someone's hands, and the batch of each of the others.
type Line { in_hand: Size, waiting: List<Batch> }
  claim @waiting.is_sorted()

fn line_of(work: [Unfinished], format: Format) -> Line {
  claim result.in_hand == work.count(page => page.format == format and page.holder != :nobody)
  claim every last: Batch {
    result.waiting.count(batch => batch <= last) == work.count(page => {
      page.format == format and page.holder == :nobody and page.batch() <= last
    })
  }

  waiting = work.filter(page => page.format == format and page.holder == :nobody)
  Line {
    in_hand: work.count(page => page.format == format and page.holder != :nobody),
    waiting: waiting.map(page => page.batch()).sorted(),
  }
}

// A page that a converter holds has yet to be proofread, and that goes by class too.
fn Line.pages_to_pass(self, page: Unfinished) -> Int {
  claim if page.holder == :proofreader {
    result == @in_hand
  } else {
    result == @in_hand + @waiting.count(batch => batch <= page.batch())
  }

  if page.holder == :proofreader { return @in_hand }
  own = page.batch()
  @in_hand + @waiting.partition_point(batch => batch <= own)
}

// The earlier class goes first, and what nobody needs goes last. Then it's by edition and chapter.
spec fn is_handed_out_by(other: Unfinished, page: Unfinished) -> Bool {
  if other.needed_by != page.needed_by {
    return other.needed_by is some(sooner) and not (page.needed_by is some(due) and due < sooner)
  }

  other.edition_id < page.edition_id
    or (other.edition_id == page.edition_id and other.chapter <= page.chapter)
}

// Whether `other` has to pass before `page` can be counted on.
spec fn holds_up(other: Unfinished, page: Unfinished) -> Bool {
  other.format == page.format
    and (other.holder != :nobody or (page.holder != :proofreader and is_handed_out_by(other, page)))
}

pub spec fn pages_holding_up(work: [Unfinished], page: Unfinished) -> Int {
  work.count(other => holds_up(other, page))
}

// Returns, for each page, how many of its format have to pass before it can be counted on. That
// includes itself.
pub fn pages_to_pass(work: [Unfinished]) -> List<Int> {
  claim result.size == work.size
  claim every at, page in work { result[at] == pages_holding_up(work, page) }

  // Unless a proofreader has it already, a page comes after all the work for earlier classes.
  claim every at, page in work {
    if page.holder != :proofreader and page.needed_by is some(due) {
      result[at] > work.count(other => {
        other.format == page.format and other.needed_by is some(sooner) and sooner < due
      })
    }
  }

  lines = Format.all.map(format => line_of(work, format))
  prove every format: Format { identical(lines[Int(format)], line_of(work, format)) } by {
    cases format
  }

  prove every page in work {
    lines[Int(page.format)].pages_to_pass(page) == pages_holding_up(work, page)
  } by {
    hold_up_has_two_parts(work, page)
  }

  work.map(page => lines[Int(page.format)].pages_to_pass(page))
}

proof fn hold_up_has_two_parts(work: [Unfinished], page: Unfinished) {
  spec in_hand = work.count(other => other.format == page.format and other.holder != :nobody)
  spec waiting = work.count(other => {
    other.format == page.format and other.holder == :nobody and other.batch() <= page.batch()
  })

  claim pages_holding_up(work, page)
    == if page.holder == :proofreader { in_hand } else { in_hand + waiting }
}

// When a page will have passed in each format, or none if it isn't expected to. A list of these has
// page 1 at index 0.
pub type Outlook = ByFormat<Moment>

pub data Forecast { expected_at: Moment?, is_late: Bool }

spec fn is_ready_by(outlook: Outlook, formats: [Format], time_limit: Moment) -> Bool {
  any format in formats { outlook.get(format) is some(at) and at <= time_limit }
}

// A reading is ready with its last page, and a page with the first format that its student accepts.
pub fn forecast(need: Need, pages: [Outlook]) -> Forecast {
  claim result.is_late == not every page in need.first_page..=need.last_page {
    is_ready_by(pages[page - 1], need.formats, need.class_at)
  }

  // The coordinator is told the first time when every page is ready, and none only if there's none.
  claim every limit: Moment {
    (result.expected_at is some(at) and at <= limit)
      == every page in need.first_page..=need.last_page {
        is_ready_by(pages[page - 1], need.formats, limit)
      }
  }

  // The two answers never disagree.
  claim result.is_late == not (result.expected_at is some(at) and at <= need.class_at)

  require need.first_page <= need.last_page <= pages.size

  never_ready = Forecast { expected_at: none, is_late: true }
  var latest = soonest(pages[need.first_page - 1], need.formats) else return never_ready
  for page in need.first_page..need.last_page + 1 {
    latest = max(latest, soonest(pages[page - 1], need.formats) else return never_ready)
  }

  Forecast { expected_at: latest, is_late: latest > need.class_at }
}

fn soonest(outlook: Outlook, formats: [Format]) -> Moment? {
  claim every limit: Moment {
    (result is some(at) and at <= limit) == is_ready_by(outlook, formats, limit)
  }

  var best: Moment? = none
  for format in formats {
    at = outlook.get(format) else continue
    best = min(best else at, at)
  }

  best
}
