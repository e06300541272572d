// Takes the cases that have left the typists' tree out of COPY/cases, as the last step of a run.
import cores
import io
import tasks
import ./archive { Archive }
import ./layout
import ./report { Case }

const may_be_unmounted = "it's empty, so its disk may not be mounted"

pub spec fn is_at_or_below(name: Str, top: Str) -> Bool {
  top == "." or name == top or name.starts_with("{top}/")
}

spec fn is_due(case: Case, top: Str) -> Bool {
  case.outcome is :gone(:removed) and is_at_or_below(case.name, top)
}

spec fn is_above_due_case(branch: Str, top: Str, cases: [Case]) -> Bool {
  any case in cases {
    is_due(case, top) and (branch == "." or case.name.starts_with("{branch}/"))
  }
}

// Clears those at or below `top`, and returns all the cases as the report is to show them.
pub fn run(store: Archive, top: Str, cases: [Case], empty_branches: [Text]) -> List<Case> {
  spec is_complete = every case in cases { case.outcome is :copied | :unchanged | :gone(_) }
  spec may_clear = is_complete
    and every branch in empty_branches { not is_above_due_case(branch, top, cases) }

  // A case is cleared only if it was asked for.
  claim before Archive.clear(_, name) { is_at_or_below(name, top) }

  // It's cleared only if it has left the tree, and no case was left behind.
  claim before Archive.clear(_, name) {
    is_complete and any case in cases { case.name == name and case.outcome is :gone(:removed) }
  }

  // No case is cleared from below a folder that's empty in the tree.
  claim before Archive.clear(_, name) {
    every branch in empty_branches { not name.starts_with("{branch}/") }
  }

  // Each that's due is dealt with, and the others are reported as they were.
  claim result.size >= cases.size and every at, case in cases {
    if may_clear and is_due(case, top) {
      is_dealt_with(case, result[at])
    } else {
      result[at] == case
    }
  }

  // No case drops out of the report. That follows from the claim above, but `evening.settle` needs
  // it in this form, to prove that whatever a listing found is returned.
  claim every case in cases {
    any listed in result { listed.name == case.name }
  }

  // Nothing is added to the report but the empty branches that stop the clearing, as failed.
  claim every added in result[cases.size..] {
    is_complete
      and added.outcome is :failed(_)
      and empty_branches.has(added.name)
      and is_above_due_case(added.name, top, cases)
  }

  // Each of those is added.
  claim every branch in empty_branches {
    if is_complete and is_above_due_case(branch, top, cases) {
      any listed in result { listed.name == branch and listed.outcome is :failed(_) }
    }
  }

  // A case that's left behind may be one of these under its new name.
  if not report.is_complete(cases) { return cases }

  leavers = cases.filter(case => has_left(case, top))
  unmounted =
    empty_branches.filter(branch => leavers.any(case => layout.is_below(case.name, branch)))
  if not unmounted.is_empty() {
    return cases
      + unmounted.map(name => Case { name, outcome: :failed(may_be_unmounted), kept: :branch })
  }

  cases.map(case => if has_left(case, top) { clear_case(store, case) } else { case })
}

fn has_left(case: Case, top: Str) -> Bool {
  case.outcome is :gone(:removed) and layout.is_within(case.name, top)
}

// It's shown as cleared only if it was, and is left behind unless it was or had no copy to clear.
spec fn is_dealt_with(was: Case, now: Case) -> Bool {
  now.name == was.name and match now.outcome {
    :failed(_) => now.kept is not :cleared
    :unfinished(_) => now.kept == was.kept
    else => (now == Case { ..was, kept: :cleared } and Archive.clear(_, was.name) returned true)
      or (now == was and Archive.clear(_, was.name) returned false)
  }
}

fn clear_case(store: Archive, case: Case) -> Case {
  proved require case.outcome is :gone(:removed)
  claim is_dealt_with(case, result)

  if tasks.is_canceled() { return Case { ..case, outcome: :unfinished(:run_ended) } }

  // A signal is heard meanwhile, but waits for this case, so that the report is true of it.
  name = case.name
  tasks.uncanceled(forever, () => {
    is_cleared = cores.without_blocking(() => store.clear(name)) catch failure {
      io.Error(e) = failure else panic("nothing interrupts an uncanceled call")
      return Case { name, outcome: :failed(e.unquoted()), kept: store.kept(name) }
    }

    if is_cleared { Case { ..case, kept: :cleared } } else { case }
  })
}
