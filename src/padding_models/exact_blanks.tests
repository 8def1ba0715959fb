// Works out exactly where each blank goes in a list without places. The searches accept any booklet
// that ties for best, so this is what holds the padding to README.md's ties. It goes by runs of
// unmarked pages, where the program goes a page at a time.
import ../paper { Panel }

// The unmarked pages in `start..end`, which have a cover or a facing pair on each side.
data Run { start: Size, end: Size }

fn Run.needs_blank(self) -> Bool { (@end - @start) % 2 == 1 }

fn find_runs(marks: Str) -> List<Run> {
  var runs = List<Run>(), start = 1
  for page in 1..marks.size {
    if page == marks.size - 1 or marks[page] != '.' {
      if start < page { runs.push(Run { start, end: page }) }
      start = page + 1
    }
  }

  runs
}

// Counts the covers that would gain a blank inside. A run that needs a blank has lined one already.
fn covers_lined_by_stretching(run: Run, back_cover: Int) -> Int {
  beside = Int(run.start == 1) + Int(run.end == back_cover)
  if beside > 0 and run.needs_blank() { beside - 1 } else { beside }
}

// `marks` has "<>" for each facing pair, and "." for any other page.
pub fn usual_booklet(marks: Str, panel_step: Int) -> List<Panel> {
  back_cover = marks.size - 1
  runs = find_runs(marks)
  odd_runs = runs.filter(run => run.needs_blank())
  var after_blanks = odd_runs.filter(run => run.end != back_cover).map(run => run.start)
  if (marks.size + odd_runs.size) % panel_step != 0 {
    candidates = runs.filter(run => run.end - run.start >= 2)
    stretched = candidates.max_by(run => (covers_lined_by_stretching(run, back_cover), run.start))
    if stretched is some(run) {
      after_blanks.push(run.start)
      if run.needs_blank() { after_blanks.push(run.end - 1) }
    }
  }

  var booklet: List<Panel> = [:upright(0)]
  for page in 1..back_cover {
    if after_blanks.has(page) { booklet.push(:blank) }
    if marks[page] == '<' and booklet.size % 2 == 0 { booklet.push(:blank) }
    booklet.push(:upright(page))
  }

  while booklet.size < 3 or (booklet.size + 1) % panel_step != 0 { booklet.push(:blank) }
  booklet + [:upright(back_cover)]
}
