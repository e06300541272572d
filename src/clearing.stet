// Takes the cases that have left the typists' tree out of COPY/cases, as the last step of a run.
import cores
import io
import tasks
import ./archive { Archive }
import ./report { Case }

// Clears those at or below `top`, and returns all the cases as the report is to show them.
pub fn run(store: Archive, top: Str, take cases: List<Case>) -> List<Case> {
  // A case that's left behind may be one of these under its new name.
  if not report.is_complete(cases) { return cases }

  cases.map(case => {
    has_left = case.outcome is :gone(:removed) and archive.is_within(case.name, top)
    if has_left { clear_case(store, case) } else { case }
  })
}

fn clear_case(store: Archive, case: Case) -> Case {
  if tasks.is_canceled() { return Case { ..case, outcome: :unfinished(:run_ended) } }

  // A signal is heard meanwhile, but waits for this case, so that the report is true of it.
  name = case.name
  tasks.uncanceled(forever, () => {
    is_cleared = cores.without_blocking(() => store.clear(name)) catch failure {
      io.Error(e) = failure else panic("nothing interrupts an uncanceled call")
      return Case { name, outcome: :failed(e.unquoted()), kept: store.kept(name) }
    }

    if is_cleared { Case { ..case, kept: :cleared } } else { case }
  })
}
