// Chooses the formats that a page is queued in: the fewest that suit everyone, and of those, the
// ones that its chapter has most of.
part of plan

// Every set of formats, with those that take the least work first.
const format_sets: List<List<Format>> = [
  [],
  [:text],
  [:audio],
  [:braille],
  [:text, :audio],
  [:text, :braille],
  [:audio, :braille],
  [:text, :audio, :braille],
]

// Returns each way of queuing the page in the fewest formats that give it to every student.
fn ways_to_queue(demand: Demand) -> List<[Format]> {
  claim not result.is_empty()
  claim every formats in result { suits_everyone(formats, demand) }

  var ways = List<[Format]>()
  for formats in format_sets {
    if ways.first() is some(fewest) and fewest.size < formats.size { break }
    if suits_everyone(formats, demand) { ways.push(formats) }
  }

  ways
}

fn suits_everyone(to_queue: [Format], demand: Demand) -> Bool {
  demand.needs.all(need => need.formats.any(format => {
    is_started(demand.progress, format) or (to_queue.has(format) and demand.can_use(need, format))
  }))
}

// For each format, how many pages of a chapter are going to exist in it whatever is planned.
type PageCounts = [Int; 3]

// A page counts for a format if it's been started in it, or if each of its `ways` includes it.
fn count_by_chapter(
  pages: [Progress],
  ways: [List<[Format]>],
  chapters: [Int],
) -> Map<Int, PageCounts> {
  var by_chapter = Map<Int, PageCounts>()
  for at, progress in pages {
    edit counts = by_chapter.get_or_insert(chapters[at], [0; 3])
    for format in Format.all {
      if is_started(progress, format) or ways[at].all(formats => formats.has(format)) {
        counts[Int(format)] += 1
      }
    }
  }

  by_chapter
}

// Returns the first of the ways whose formats the chapter has most pages in, so that the chapter
// stays in one job and one format.
fn commonest_way(ways: [[Format]], counts: PageCounts) -> [Format] {
  require not ways.is_empty()

  ways.max_by(formats => formats.sum(format => counts[Int(format)])) else never
}
