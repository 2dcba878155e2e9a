// The words that the rest of the program shares: formats, how far a page has come, and what a
// student needs. Everything here is about the pages of one edition.
import json { Json }
import sql { Row }

// In order of the work that a page takes, least first.
pub type Format = text | audio | braille
pub Format is Json, Row

// In the order that a page goes through them.
pub type Stage = queued | converting | proofreading | passed
pub Stage is Json, Row

pub const max_pages = 10_000

pub type PageNumber = Int where 1 <= it <= max_pages
pub type Formats = List<Format> where 1 <= it.size <= 3

// Returns the same formats in the order of Format.all, without repeats. They're stored that way.
pub fn in_order(formats: [Format]) -> List<Format> {
  Format.all.filter(format => formats.has(format))
}

// What one request asks for.
pub data Need { first_page: PageNumber, last_page: PageNumber, formats: Formats, class_at: Moment }
pub Need is Row

pub fn Need.covers(self, page: Int) -> Bool { @first_page <= page <= @last_page }

pub fn Need.page_count(self) -> Int { @last_page - @first_page + 1 }

pub data ByFormat<T> { text: T? = none, audio: T? = none, braille: T? = none }

pub fn ByFormat.get<T: Plain>(self, format: Format) -> T? {
  // Most other claims read a page through this, so a mix-up here would change them too.
  claim identical(result, [@text, @audio, @braille][Int(format)])

  match format {
    :text => @text
    :audio => @audio
    :braille => @braille
  }
}

pub fn ByFormat.set<T: Plain>(edit self, format: Format, value: T) {
  claim every other: Format {
    identical(@get(other), if other == format { some(value) } else { (old self).get(other) })
  }

  match format {
    :text => @text = value
    :audio => @audio = value
    :braille => @braille = value
  }
}

// How far one page has come in each format. A list of these has page 1 at index 0.
pub type Progress = ByFormat<Stage>

// Whether staff have begun the page in this format, or finished it.
pub fn is_started(progress: Progress, format: Format) -> Bool {
  claim result == (progress.get(format) is some(stage) and stage != :queued)

  progress.get(format) is some(:converting | :proofreading | :passed)
}

// Whether a student who accepts these formats can read the page now.
pub fn is_ready(progress: Progress, formats: [Format]) -> Bool {
  claim result == any format in formats { progress.get(format) == some(:passed) }

  formats.any(format => progress.get(format) is some(:passed))
}

pub fn is_filled(need: Need, pages: [Progress]) -> Bool {
  claim result == every page in need.first_page..=need.last_page {
    any format in need.formats { pages[page - 1].get(format) == some(:passed) }
  }

  require need.last_page <= pages.size

  for page in need.first_page..=need.last_page {
    if not is_ready(pages[page - 1], need.formats) { return false }
  }

  true
}
