// The operator's choices, and the dates that follow from them.
import json { Json }
import ./calls { Call }
import ./weeks

pub type Seed = Text where not it.is_blank(), "can't be blank"
pub type Count = Size where it >= 1
pub type Fetches = Int where 1 <= it <= 256
pub type Days = Int where 1 <= it <= 36_500

pub data Config is Json {
  seed: Seed,
  retention_days: Days,       // How long the archive keeps a recording.
  calls_per_type: Count = 3,  // The sample for each agent, call type and week.
  min_reviews: Count = 3,     // A weekly score with fewer is thin.
  review_days: Days = 7,      // How long before its expiry a call should reach a reviewer.
  fetches: Fetches = 4,       // How many recordings each track fetches at once.
}

// A call that has only just ended may not be in the archive yet, and would look unavailable.
const archive_lag = 1h

// A week's last calls need time to arrive, or they'd often displace ones that are being reviewed.
const settling_time = 6h

// A lost call has to be found out while the older calls that could replace it can still be had.
const replacement_time = 24h

fn Config.retention(self) -> Duration { 24h * @retention_days }

pub fn Config.expiry(self, ended: Moment) -> Moment { ended + @retention() }

pub fn Config.has_expired(self, call: Call, now: Moment) -> Bool { now >= @expiry(call.ended) }

pub fn is_archived(call: Call, now: Moment) -> Bool { now >= call.ended + archive_lag }

// Until its week is over, a call's place in the sample is provisional. So it waits for that, unless
// waiting would leave too little time to review it, or to replace it.
pub fn Config.is_sample_due(self, call: Call, now: Moment) -> Bool {
  week = weeks.week_of(call.ended)
  is_settled = now >= weeks.end_of(week) + settling_time
  is_urgent = now >= @expiry(call.ended) - 24h * @review_days
    or now >= @expiry(weeks.start_of(week)) - replacement_time
  is_archived(call, now) and (is_settled or is_urgent)
}

// Returns the start of the oldest week that may still have a recording.
pub fn Config.open_from(self, now: Moment) -> Moment {
  weeks.start_of(weeks.week_of(now - @retention()))
}
