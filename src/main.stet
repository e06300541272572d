// evening-copy SOURCE COPY
// evening-copy COPY --history CASE
// evening-copy COPY TO --restore NAME [--at WHEN]
import cli
import file_details
import io
import sockets
import tasks
import zone
import ./archive
import ./backup
import ./clearing
import ./command_line { Options }
import ./exit
import ./history
import ./ledger
import ./pacing
import ./restore
import ./transfer
import ./visit

pub const time_to_stop = 30s

fn main() -> u8 {
  command = cli.read<Options>("evening-copy").command() catch e { return cli.report(e) }
  match command {
    :history(from, name) => or_complain(() => history.print(from.path(), name))
    :restore(from, to, name, at) =>
      or_complain(() => restore.bring_back(from.path(), to.path(), name, at))

    // The limit acts like a signal, so that a case that has hung can't keep the next evening's run
    // out.
    :run(from, to, settings) => sockets.until_signal([:int, :term, :hup], time_to_stop, () => {
      tasks.limit_waits(
        settings.limit,
        () => or_complain(() => backup.run(from.path(), to.path(), settings)),
      )
    }).0
  }
}

fn or_complain(
  command: fn() -> u8 fails io.Error | zone.UnknownZone | backup.Mistake | restore.Mistake | archive.Refusal,
) -> u8 {
  command() catch failure {
    match failure {
      io.Error(e) => exit.complain(e.unquoted())
      zone.UnknownZone(e) => exit.complain("{e}")
      backup.Mistake(mistake) => exit.complain(mistake.message)
      restore.Mistake(mistake) => exit.complain(mistake.message)
      archive.Refusal(refusal) => exit.complain("can't use COPY: {refusal.message}")
    }
  }
}

// ---- Claims about the whole program ----
// Stet takes these only in main's own file.

// These are all the ways in which the program changes a disk. The rules below confine each of them.
claim never uses files except [
  files.read,
  io.Folder.open_or_create,
  io.Folder.open_to_edit,
  file_details.make_folder,
  io.Folder.lock,
  io.Folder.sync,
  io.Folder.sync_all,
  io.Folder.sync_tree,
  io.Folder.swap,
  io.Folder.rename_new,
  io.Folder.save,
  io.Folder.remove,
  io.Folder.remove_tree,
  io.Folder.make_folders,
  file_details.set_metadata,
  file_details.make_hard_link_in,
  io.Folder.create_new,
  io.File.write_at,
  io.File.close,
  Disk.copy_range,
  FileControl.any_link_in,
]

// ---- Opening COPY and TO ----

// Only a run opens COPY to be changed.
claim before io.Folder.open_or_create(path) {
  any cli.read<Options>(_, _, _, _, _) returned options {
    options.history is none
      and options.restore is none
      and options.destination is some(to)
      and identical(path, to.path())
  }
}

// That run is the one that the command line asks for.
claim before backup.run(_, _, settings) { Options.command returned :run(_, _, settings) }

// COPY isn't opened for a --keep that has a part in m.
claim before io.Folder.open_or_create(_) {
  any cli.read<Options>(_, _, _, _, _) returned options {
    options.keep is not some(typed) or not command_line.has_part_in_m(typed)
  }
}

// Signals are caught from before COPY is opened.
claim before archive.open(_, _, _, _) inside sockets.until_signal { true }

// The only other folder that's opened so is a restore's TO, once it has been made, new and private.
claim before file_details.make_folder(path, mode, _) {
  mode == 0o700 and any cli.read<Options>(_, _, _, _, _) returned options {
    options.history is none
      and options.restore is not none
      and options.destination is some(to)
      and identical(path, to.path())
  }
}

claim never uses io.Folder.open_to_edit except [io.Folder.open_or_create, restore.make_target]

spec fn is_new(folder: io.Folder) -> Bool {
  any restore.make_target returned opened { opened == folder }
}

spec fn is_copy(folder: io.Folder) -> Bool {
  any io.Folder.open_or_create returned opened { opened == folder }
}

spec fn is_staged(folder: io.Folder, path: Str) -> Bool {
  is_copy(folder) and path.starts_with(".evening-copy/staging/")
}

spec fn is_shelved(folder: io.Folder, path: Str) -> Bool {
  is_copy(folder) and path.starts_with(".evening-copy/earlier/")
}

// ---- Accepting a case ----

// A case is copied, put in place and given a receipt only by a visit, whose claims say when.
claim never uses archive.Archive.stage except [visit.visit]
claim never uses archive.Archive.install except [visit.visit]
claim never uses archive.Archive.write_receipt except [visit.visit]
claim never uses archive.Archive.discard except [visit.visit]
claim never uses pacing.Activity.see except [visit.visit]
claim never uses pacing.Activity.new except [ledger.Ledger.begin_turn]

// ---- Moving ----

// Nothing is moved into or out of COPY/cases, except by `install` and `clear`.
claim never uses archive.Archive.clear except [clearing.run]
claim never uses io.Folder.swap except [archive.Archive.install, archive.Archive.try_swapping]

claim never uses io.Folder.rename_new except [
  archive.Archive.install,
  archive.Archive.clear,
  archive.Archive.finish_exchange,
  archive.Archive.throw_away,
  archive.Archive.remove_empty_shelf,
  restore.restore_case,
]

claim before io.Folder.swap(folder, from, _, _) {
  is_staged(folder, from) or is_shelved(folder, from)
}

// The folder and the paths have a rule each, which is far quicker to prove than one for both.
claim before io.Folder.rename_new(folder, _, _, _, into) {
  into is none and (is_new(folder) or is_copy(folder))
}

claim before io.Folder.rename_new(folder, from, to, _, _) {
  is_new(folder)
    or from.starts_with(".evening-copy/staging/")
    or (from.starts_with(".evening-copy/earlier/") and to.starts_with(".evening-copy/staging/"))
    or ((from.starts_with(".evening-copy/earlier/") or from.starts_with("cases/"))
      and to.starts_with(".evening-copy/earlier/"))
}

// An earlier state leaves its shelf only by these, whose claims say when.
claim never uses archive.Archive.throw_away except [
  archive.Archive.recover,
  archive.Archive.remove_states,
]

claim never uses archive.Archive.remove_states except [archive.Archive.tidy_shelves]
claim never uses archive.Archive.renew_receipt except [archive.Archive.remove_states]

// ---- Writing and removing ----

// Nothing is written or removed in COPY/cases, or in an earlier state. A file can be written only
// if `create_new` has made it.
claim before io.Folder.save(folder, _, _, _, _) { is_copy(folder) }

claim before io.Folder.save(_, path, _, _, _) {
  path == "report.txt"
    or path == ".evening-copy/depth"
    or path == ".evening-copy/keep"
    or path == ".evening-copy/last-run"
    or path.starts_with(".evening-copy/receipts/")
    or (path.starts_with(".evening-copy/earlier/") and path.ends_with("/name"))
}

claim never uses io.Folder.save except [
  archive.Archive.save_report,
  archive.Archive.keep_to_depth,
  archive.Archive.write_receipt,
  archive.Archive.save_date,
  archive.Archive.make_shelf,
  archive.Archive.remember_keep,
  archive.Archive.remember_start,
  archive.Archive.renew_receipt,
]

claim before io.Folder.remove(folder, path, _) { is_copy(folder) and path == "report.txt" }
claim before io.Folder.remove_tree(folder, path, _) { is_staged(folder, path) or is_new(folder) }

claim before io.Folder.create_new(folder, path, _, _, _) {
  is_staged(folder, path) or is_new(folder)
}

claim before transfer.copy_case(_, _, _, folder, path) { is_staged(folder, path) or is_new(folder) }
claim before file_details.make_hard_link_in(folder, _, path) { is_staged(folder, path) }
claim before transfer.copy_link(_, _, folder, path) { is_staged(folder, path) or is_new(folder) }
claim never uses FileControl.any_link_in except [transfer.copy_link]
claim never uses file_details.make_hard_link_in except [transfer.share]

// Otherwise only folders are made in COPY/cases, and only `add_branch` sets a mode or an owner
// there.
claim before io.Folder.make_folders(folder, _, _, _) { is_copy(folder) or is_new(folder) }
claim before file_details.set_metadata<io.Folder>(folder, _) { is_copy(folder) or is_new(folder) }
claim before file_details.set_metadata(_, path) { path != "" }  // So never of an open file.

claim never uses file_details.set_metadata except [
  transfer.copy_case,
  archive.Archive.add_branch,
  restore.make_branches,
]
