// When each case's current copy was put in place. An earlier state has its dates in its label.
part of archive

// This follows the saved date of a copy that's been cleared, until a new copy's date replaces both.
const cleared_mark = " cleared"

fn date_path(key: Str) -> Text {
  claim result.starts_with(".evening-copy/receipts/")

  "{receipts}/{key}.date"
}

// When the case's copy was put in place, provided that no exchange of its is unfinished.
fn Archive.date_of_copy(self, name: Str) -> Moment {
  saved = @saved_date(name)
  states.parse_date(saved.strip_suffix(cleared_mark) else saved) else @estimate_date(name)
}

fn Archive.saved_date(self, name: Str) -> List<u8> {
  @folder.read(date_path(key_of(name))) catch io.Error { reason: :missing, .. } { [] }
}

// This is for a copy that predates the saving of dates, or whose date was lost.
fn Archive.estimate_date(self, name: Str) -> Moment {
  {
    // The receipt may be for the copy before this one. It isn't if any part of this one is as old.
    if @receipt(name) is some(receipt)
        and @survey(place_of(name)).entries.any(entry => entry.changed <= receipt.placed_at) {
      return receipt.placed_at.moment()
    }
  } catch io.Error(_) {}

  @metadata(place_of(name)).changed.moment()
}

fn Archive.save_date(self, key: Str, placed: Moment, mark: Str = "") {
  @folder.save(date_path(key), "{placed.micros()}{mark}")
}
