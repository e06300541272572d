// What each case's copy was made from, so that a case that hasn't changed can be skipped.
part of archive

// Says that a copy in one state was made from a case in another. It names both, so one that's out
// of date matches nothing, and one that's lost or damaged costs only a new copy.
data Receipt {
  original: Fingerprint,
  duplicate: Fingerprint,
  placed_at: FileTime,  // The change time that the copy got when it was put in place.
}

Receipt is Bytes { is_saved = true }

fn receipt_path(name: Str) -> Text { "{receipts}/{key_of(name)}" }

fn Archive.receipt(self, name: Str) -> Receipt? {
  claim if succeeds and result is not none {
    last io.Folder.read(path: receipt_path(name)) returned saved
      and result == bytes.try_decode<Receipt>(saved)
  }

  saved = @folder.read(receipt_path(name)) catch io.Error { reason: :missing, .. } { return none }
  bytes.try_decode<Receipt>(saved)
}

// The receipt names this state of the case, and its copy as that has just been found.
spec fn vouches(receipt: Receipt, name: Str, original: Fingerprint) -> Bool {
  receipt.original == original
    and last survey.of(name: place_of(name)) returned some(found)
    and receipt.duplicate == found.fingerprint()
}

// Records what the copy that's just been installed was made from.
pub fn Archive.write_receipt(self, name: Str, original: Fingerprint) {
  claim before io.Folder.save(_, path, saved, _, _) {
    path == receipt_path(name)
      and last bytes.encode<Receipt>(written) returned encoded
      and saved == encoded
      and vouches(written, name, original)
  }

  installed = @survey(place_of(name))
  top = installed.entries.first() else fail @folder.error(place_of(name), :missing)
  receipt = Receipt { original, duplicate: installed.fingerprint(), placed_at: top.changed }
  @folder.save(receipt_path(name), bytes.encode(receipt), durable: false)
}

// Whether the case was copied in just this state, and nobody has touched the copy since.
pub fn Archive.is_current(self, name: Str, original: Fingerprint) -> Bool {
  // No damage to the receipt or the copy gets in the way of a new copy.
  claim succeeds
  claim result
    == (last Archive.receipt(_, name) returned some(saved) and vouches(saved, name, original))

  {
    receipt = @receipt(name) else return false
    receipt.original == original and receipt.duplicate == @survey(place_of(name)).fingerprint()
  } catch io.Error(_) {
    false
  }
}

// A case's copy, as it was found to match its receipt.
data Vouched { name: Text, receipt: Receipt, found: Survey }

fn Archive.vouched_copy(self, key: Str) -> Vouched? {
  claim if result is some(was) {
    Archive.receipt(_, was.name) returned some(was.receipt)
      and survey.of(@folder, place_of(was.name)) returned some(was.found)
      and was.receipt.duplicate == was.found.fingerprint()
  }

  {
    name = @name_on_shelf(key)
    receipt = try @receipt(name)
    found = @survey(place_of(name))
    if receipt.duplicate == found.fingerprint() { Vouched { name, receipt, found } } else { none }
  } catch io.Error(_) {
    none
  }
}

fn Archive.renew_receipt(self, was: Vouched) {
  // It's for the same state of the case, and for a copy in which only change times have moved.
  claim before io.Folder.save(_, path, saved, _, _) {
    path == receipt_path(was.name)
      and last bytes.encode<Receipt>(written) returned encoded
      and saved == encoded
      and vouches(written, was.name, was.receipt.original)
      and last survey.of(name: place_of(was.name)) returned some(now)
      and now.without_change_times() == was.found.without_change_times()
  }

  found = @survey(place_of(was.name))
  if found.without_change_times() != was.found.without_change_times() { return }
  receipt = Receipt { ..was.receipt, duplicate: found.fingerprint() }
  @folder.save(receipt_path(was.name), bytes.encode(receipt), durable: false)
}
