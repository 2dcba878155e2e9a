// Chooses the formats that a page is queued in: the fewest that suit everyone, and of those, the
// ones that its chapter has most of.
part of plan

// For each format, how many pages of a chapter are going to exist in it whatever is planned.
type Habit = [Int; 3]

// Every set of formats, with those that take the least work first.
const format_sets: List<List<Format>> = [
  [],
  [:text],
  [:audio],
  [:braille],
  [:text, :audio],
  [:text, :braille],
  [:audio, :braille],
  [:text, :audio, :braille],
]

// Returns each way of queuing the page in the fewest formats that give it to every student.
fn ways_to_queue(
  needs: [Need],
  made: [Format],
  page: Int,
  progress: Progress,
) -> List<List<Format>> {
  claim not result.is_empty()
  claim every formats in result { suits_everyone(formats, needs, made, page, progress) }

  var ways = List<List<Format>>()
  for formats in format_sets {
    if ways.first() is some(fewest) and fewest.size < formats.size { break }
    if suits_everyone(formats, needs, made, page, progress) { ways.push(formats) }
  }

  ways
}

fn weight(formats: [Format], habit: Habit) -> Int { formats.sum(format => habit[Int(format)]) }

fn suits_everyone(
  to_queue: [Format],
  needs: [Need],
  made: [Format],
  page: Int,
  progress: Progress,
) -> Bool {
  needs.all(need => {
    not need.covers(page) or need.formats.any(format => {
      is_started(progress, format) or (to_queue.has(format) and can_use(need, made, format))
    })
  })
}

// A page counts for a format if it's been started in it, or if each of its `ways` includes it.
fn habits_of(pages: [Progress], ways: [List<List<Format>>], chapters: [Int]) -> Map<Int, Habit> {
  var habits = Map<Int, Habit>()
  for at, progress in pages {
    edit habit = habits.get_or_insert(chapters[at], [0; 3])
    for format in Format.all {
      if is_started(progress, format) or ways[at].all(formats => formats.has(format)) {
        habit[Int(format)] += 1
      }
    }
  }

  habits
}
