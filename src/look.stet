// A look at a case that has had its turn, to find whether it has changed since.
import io
import ./archive { Archive }
import ./report { Outcome }
import ./survey
import ./visit

// How the case stands at this moment. It's :unfinished if it needs another turn.
pub fn at(source: io.Folder, store: Archive, name: Str) -> Outcome {
  // A look changes nothing.
  claim never uses files except [files.read]

  claim match result {
    :unchanged => last survey.of(source, name) returned some(found)
      and Archive.is_current(_, name, found.fingerprint()) returned true
    :gone => last survey.of(source, name) returned some(found)
      and (found.entries.is_empty()
        or (found.entries.first()?.kind == :folder and name.count("/") + 1 < store.depth))
    :failed(_) => survey.of failed _
    else => result == :unfinished(:changed_later)
  }

  surveyed = survey.of(source, name) catch e { return :failed(e.unquoted()) }
  found = surveyed else return :unfinished(:changed_later)
  if found.is_absent() or visit.is_group(store, name, found) { return :gone }
  if store.is_current(name, found.fingerprint()) { :unchanged } else { :unfinished(:changed_later) }
}
