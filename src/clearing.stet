// Takes the cases that have left the typists' tree out of COPY/cases, as the last step of a run.
import cores
import io
import tasks
import ./archive { Archive }
import ./report { Case }

pub spec fn is_at_or_below(name: Str, top: Str) -> Bool {
  top == "." or name == top or name.starts_with("{top}/")
}

// Clears those at or below `top`, and returns all the cases as the report is to show them.
pub fn run(store: Archive, top: Str, cases: [Case]) -> List<Case> {
  spec is_complete = every case in cases { case.outcome is :copied | :unchanged | :gone(_) }
  claim before Archive.clear(_, name) {
    is_complete
      and is_at_or_below(name, top)
      and any case in cases { case.name == name and case.outcome is :gone(:removed) }
  }

  // No case drops out of the report.
  claim every case in cases {
    any listed in result { listed.name == case.name }
  }

  // Each that's due is dealt with, and the others are reported as they were.
  claim result.size == cases.size and every at, case in cases {
    if is_complete and case.outcome is :gone(:removed) and is_at_or_below(case.name, top) {
      is_dealt_with(case, result[at])
    } else {
      result[at] == case
    }
  }

  // A case that's left behind may be one of these under its new name.
  if not report.is_complete(cases) { return cases }

  cases.map(case => {
    has_left = case.outcome is :gone(:removed) and archive.is_within(case.name, top)
    if has_left { clear_case(store, case) } else { case }
  })
}

// It's shown as cleared only if it was, and is left behind unless it was or had no copy to clear.
spec fn is_dealt_with(was: Case, now: Case) -> Bool {
  now.name == was.name and match now.outcome {
    :failed(_) => now.kept is not :cleared
    :unfinished(_) => now.kept == was.kept
    else => (now == Case { ..was, kept: :cleared } and Archive.clear(_, was.name) returned true)
      or (now == was and Archive.clear(_, was.name) returned false)
  }
}

fn clear_case(store: Archive, case: Case) -> Case {
  proved require case.outcome is :gone(:removed)
  claim is_dealt_with(case, result)

  if tasks.is_canceled() { return Case { ..case, outcome: :unfinished(:run_ended) } }

  // A signal is heard meanwhile, but waits for this case, so that the report is true of it.
  name = case.name
  tasks.uncanceled(forever, () => {
    is_cleared = cores.without_blocking(() => store.clear(name)) catch failure {
      io.Error(e) = failure else panic("nothing interrupts an uncanceled call")
      return Case { name, outcome: :failed(e.unquoted()), kept: store.kept(name) }
    }

    if is_cleared { Case { ..case, kept: :cleared } } else { case }
  })
}
