// When each case's current copy was put in place. An earlier state has its dates in its label.
part of archive

// What's saved of a case's latest copy. `placed` is none if it's missing or damaged.
data SavedDate {
  placed: Moment?,
  is_cleared: Bool = false,  // This stands until a new copy's date is saved.
}

const cleared_suffix = " cleared"

fn date_path(key: Str) -> Text {
  claim result.starts_with(".evening-copy/receipts/")

  "{receipts}/{key}.date"
}

fn Archive.saved_date(self, name: Str) -> SavedDate {
  saved = @folder.read(date_path(key_of(name))) catch io.Error { reason: :missing, .. } { [] }
  match saved.strip_suffix(cleared_suffix) {
    some(date) => SavedDate { placed: states.parse_date(date), is_cleared: true }
    none => SavedDate { placed: states.parse_date(saved) }
  }
}

fn Archive.save_date(self, key: Str, placed: Moment, is_cleared: Bool = false) {
  suffix = if is_cleared { cleared_suffix } else { "" }
  @folder.save(date_path(key), "{placed.micros()}{suffix}")
}

// When the case's copy was put in place, provided that no exchange of its is unfinished.
fn Archive.date_of_copy(self, name: Str) -> Moment {
  @saved_date(name).placed else @estimate_date(name)
}

// This is for a copy that predates the saving of dates, or whose date was lost.
fn Archive.estimate_date(self, name: Str) -> Moment {
  {
    // The receipt may be for the copy before this one. It isn't if any part of this one is as old.
    if @receipt(name) is some(receipt)
        and @survey(place_of(name)).entries.any(entry => entry.changed <= receipt.placed_at) {
      return receipt.placed_at.moment()
    }
  } catch io.Error(_) {}

  @metadata(place_of(name)).changed.moment()
}
