// The options, and which of the three commands they ask for.
import cli
import time
import ./layout { Depth }
import ./pacing { Pace }

// The names and the time are still as they were typed.
pub type Command =
  | run(source: cli.File, backup: cli.File, settings: Settings)
  | history(backup: cli.File, name: Text)
  | restore(backup: cli.File, to: cli.File, name: Text, at: Text?)

// What a run is asked to do.
pub data Settings {
  depth: Depth,
  pace: Pace,
  limit: Duration,
  keep: Duration?,  // If it's none, the one that COPY remembers holds.
  trusts_clock: Bool,
  to_clear: Text?,
}

// Copies each case folder of SOURCE into COPY/cases once it has settled, and lists those that
// didn't. Each copy that's replaced is kept as an earlier state of its case.
//
//     evening-copy SOURCE COPY
//     evening-copy COPY --history CASE
//     evening-copy COPY TO --restore NAME [--at WHEN]
pub data Options {
  source: cli.File,
  destination: cli.File?,
  depth: Depth?,        // how far below SOURCE the case folders are (default 1)
  quiet: Duration?,     // how long a case has to rest before it's copied (default 30s)
  patience: Duration?,  // how long to wait for one case before postponing it (default 30m)
  limit: Duration?,     // when to stop and list what's unfinished (default 12h)
  // how long to keep a state once it's replaced (default 90d, or the last one given)
  keep: Text?,
  trust_clock: Bool,  // run even if the clock is far from when the last run began
  clear: Text?,       // clear this case, those in this folder, or . for all, if they've left SOURCE
  history: Text?,     // list this case's states, and what changed in each
  restore: Text?,     // bring back this case, the cases in this folder, or . for all
  at: Text?,          // restore them as they were at the end of this local day, minute or second
}

pub Options is cli.Cli {
  source as "SOURCE",
  destination as "COPY",
  keep as "--keep TIME",
  clear as "--clear NAME",
  history as "--history CASE",
  restore as "--restore NAME",
  at as "--at WHEN"
}

// These aren't the fields' defaults, so that an option that wasn't given can be told from one that
// was.
const default_depth = 1
const default_quiet = 30s
const default_patience = 30m
const default_limit = 12h

// Fails at the first mistake.
pub fn Options.command(self) -> Command {
  // A run is paced, keeps states, trusts the clock and clears just as the command line says.
  claim if succeeds and result is :run(_, _, settings) {
    settings.pace.quiet == (@quiet else 30s)
      and settings.pace.patience == (@patience else 30m)
      and (if @keep is some(typed) {
        settings.keep == time.parse_duration(typed)
      } else {
        settings.keep is none
      })
      and settings.trusts_clock == @trust_clock
      and if @clear is some(typed) {
        settings.to_clear == layout.parse_name(typed)
      } else {
        settings.to_clear is none
      }
  }

  pace = parse_pace(@quiet else default_quiet, @patience else default_patience)
  if @history is none and @destination is none {
    fail mistake("expected SOURCE COPY, or COPY TO with --restore")
  }

  if @history is not none and (@destination is not none or @restore is not none) {
    fail mistake("--history takes only COPY")
  }

  if @at is not none and @restore is none { fail mistake("--at goes only with --restore") }
  keep: Duration? = if @keep is some(typed) { parse_keep(typed) } else { none }
  to_clear: Text? = if @clear is some(typed) { parse_clear(typed) } else { none }
  if (@history is not none or @restore is not none) and @has_option_of_run() {
    fail mistake("a run's options can't be given with --history or --restore")
  }

  if @history is some(name) { return :history(@source, name) }
  destination = @destination else panic("only --history goes without a second folder")
  if @restore is some(name) { return :restore(@source, destination, name, @at) }
  :run(@source, destination, Settings {
    depth: @depth else default_depth,
    pace,
    limit: @limit else default_limit,
    keep,
    trusts_clock: @trust_clock,
    to_clear,
  })
}

fn Options.has_option_of_run(self) -> Bool {
  @depth is not none
    or @quiet is not none
    or @patience is not none
    or @limit is not none
    or @keep is not none
    or @trust_clock
    or @clear is not none
}

fn mistake(message: LogLine) -> cli.Error { cli.invalid("evening-copy", message) }

fn parse_pace(quiet: Duration, patience: Duration) -> Pace {
  if quiet < pacing.clock_tick { fail mistake("--quiet has to be at least 2s") }
  if patience < quiet { fail mistake("--patience can't be shorter than --quiet") }
  Pace { quiet, patience }
}

const not_letters = ascii_set_where(byte => not byte.is_letter())

pub fn has_part_in_m(typed: Str) -> Bool { typed.split_in(not_letters).has("m") }

fn parse_keep(typed: Str) -> Duration {
  if has_part_in_m(typed) {
    fail mistake(
      "--keep can't have a part in m, since m means minutes, and not months. Give days, as 180d"
    )
  }

  if time.parse_duration(typed) is some(keep) and keep >= 0s { return keep }
  fail mistake("--keep has to be a length of time, such as 36h or 180d")
}

fn parse_clear(typed: Str) -> Text {
  layout.parse_name(typed)
    else fail mistake("--clear can't be empty, begin with / or have a .. part")
}
