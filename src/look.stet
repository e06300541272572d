// A look at a case that has had its turn, to find whether it has changed since.
import io
import ./archive { Archive }
import ./layout
import ./report { Outcome }
import ./survey
import ./visit

// How the case stands at this moment. It's :unfinished if it needs another turn.
pub fn at(source: io.Folder, store: Archive, name: Str) -> Outcome {
  // A look changes nothing.
  claim never uses files except [files.read]

  claim match result {
    :unchanged => last survey.of(source, name) returned some(found)
      and Archive.is_current(_, name, found.fingerprint()) returned true
    :gone(:removed) => last survey.of(source, name) returned some(found)
      and (found.entries.is_empty()
        or (found.entries.first()?.kind == :folder and name.count("/") + 1 < store.depth))
    :gone(:emptied(state)) => last survey.of(source, name) returned some(found)
      and survey.is_bare(found)
      and state == found.fingerprint()
      and Archive.has_documents(_, name) returned true
    :failed(_) => survey.of failed _ or Archive.has_documents failed _
    else => result == :unfinished(:changed_later)
  }

  {
    found = survey.of(source, name) else return :unfinished(:changed_later)
    if found.is_absent() or layout.is_branch(name, store.depth, found.is_folder()) {
      return :gone(:removed)
    }

    state = found.fingerprint()
    if store.is_current(name, state) { return :unchanged }
    if visit.is_emptied(store, name, found) { return :gone(:emptied(state)) }
    :unfinished(:changed_later)
  } catch io.Error(e) {
    :failed(e.unquoted())
  }
}
