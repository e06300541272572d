// Chooses, from a case's recent activity, when to copy it and when to give up.
import ./survey { Fingerprint }

// Two saves this close together may get the same timestamp, on the coarsest of disks. So a survey
// can only be trusted to show the next save once the case has been watched for this long.
pub const clock_tick = 2s

pub data Pace {
  quiet: Duration,     // How long a case has to rest before it's copied.
  patience: Duration,  // How long one case may be waited for, in all.
} where clock_tick <= quiet <= patience

// What a survey showed.
pub data Sighting {
  state: Fingerprint,
  at: MonotonicTime,  // When the survey ended.
  age: Duration,      // How old its newest timestamp was. A server's fast clock makes it negative.
}

// What's been seen of one case this evening.
pub type Activity {
  pace: Pace,
  watch: Sighting?,  // The first sighting of the state that it was last seen in.
  rest_wanted: Duration,

  // Only pauses count, so that a case doesn't lose its chance while others are being copied.
  waited: Duration,
  pub readonly has_lacked_room: Bool = false,
}
  claim 0s <= @waited <= @pace.patience
  claim @rest_wanted >= @pace.quiet

pub type Retry = after(Duration) | give_up

pub fn Activity.new(pace: Pace) -> Activity {
  claim result.pace == pace and result.watch is none and result.waited == 0s
  claim result.rest_wanted == pace.quiet and not result.has_lacked_room

  Activity { pace, watch: none, rest_wanted: pace.quiet, waited: 0s }
}

// Each pause uses up some patience, and a case is given up only when there's none left.
pub spec fn is_charged(retry: Retry, was: Activity, now: Activity) -> Bool {
  now.pace == was.pace and match retry {
    :after(pause) => pause > 0s and now.waited == was.waited + pause
    :give_up => was.waited == was.pace.patience
  }
}

// The case was in this state when its watch began. It has been watched for 2s since, and that time
// and the age that its timestamps had then add up to --quiet.
pub spec fn Activity.has_rested(self, seen: Sighting) -> Bool {
  @watch is some(first)
    and first.state == seen.state
    and seen.at - first.at >= 2s
    and max(first.age, 0s) + (seen.at - first.at) >= @pace.quiet
}

// Records a sighting. Returns none if the case has rested enough to be copied now.
pub fn Activity.see(edit self, seen: Sighting) -> Retry? {
  claim if result is some(retry) {
    is_charged(retry, old self, self)
  } else {
    @waited == old @waited and @pace == old @pace
  }

  // The watch starts again whenever the case is seen to have changed.
  claim @watch == seen or (@watch == old @watch and @watch?.state == seen.state)

  // A case isn't copied early. Whatever its timestamps say, nor is it while a save could hide
  // behind the last one.
  claim if result is none { (old self).has_rested(seen) }

  // A case that has been seen to rest is never given up.
  claim if old @watch is some(first) and first.state == seen.state {
    if seen.at - first.at >= @pace.quiet { result != :give_up }
  }

  // Unless a copy of it has been spoiled, a case that has rested isn't kept waiting.
  claim if (old self).has_rested(seen) and old @rest_wanted == @pace.quiet { result is none }
  claim @rest_wanted == old @rest_wanted

  first = copy if @watch is some(watch) and watch.state == seen.state { watch } else { seen }
  watched = seen.at - first.at
  rested = max(first.age, 0s) + watched
  @watch = first

  is_last_chance = @waited == @pace.patience
  wanted = if is_last_chance { @pace.quiet } else { @rest_wanted }
  missing = max(wanted - rested, clock_tick - watched)
  if missing <= 0s { none } else { @pause(missing) }
}

// Records that a typist was caught at work on the case, before any copy had been begun.
pub fn Activity.found_in_use(edit self) -> Retry {
  claim is_charged(result, old self, self) and @watch == old @watch

  @pause(@pace.quiet)
}

// Records that the case changed during its copy. Its last rest proved too short, so it has to rest
// twice as long before it takes up the disk again.
pub fn Activity.spoiled_copy(edit self) -> Retry {
  claim is_charged(result, old self, self) and @watch is none

  @watch = none
  @rest_wanted = @rest_wanted * 2
  @pause(@pace.quiet)
}

// Records that the case's copy didn't fit on the backup disk.
pub fn Activity.lacked_room(edit self) -> Retry {
  claim is_charged(result, old self, self) and @watch == old @watch and @has_lacked_room

  @has_lacked_room = true
  @pause(@pace.quiet)
}

fn Activity.pause(edit self, wanted: Duration) -> Retry {
  require wanted > 0s

  granted = min(wanted, @pace.patience - @waited)
  if granted == 0s { return :give_up }
  @waited += granted
  :after(granted)
}
