// What an editor writes, and what its times mean.

pub type HeadlineId = distinct Int

// These are in rising order.
pub type Priority = low | normal | high | urgent

pub data Headline {
  text: Text,
  priority: Priority = :normal,
  // The headline never begins at or after this time.
  expires: Moment? = none,
  // It's held in any frame before this time, and keeps its places in line meanwhile.
  starts: Moment? = none,
  // It's due again this long after each of its trips begins.
  interval: Duration? = none,
}

pub type ScheduleError = start_not_before_expiry | interval_not_positive

ScheduleError is Shown {
  fn text(self) -> Text {
    match self {
      :start_not_before_expiry => "the start time is at or after the expiration time"
      :interval_not_positive => "the interval is zero or less"
    }
  }
}

pub fn check_schedule(headline: Headline) fails ScheduleError {
  claim succeeds == headline.has_valid_times()

  if headline.starts is some(start) and headline.has_expired(start) {
    fail :start_not_before_expiry
  }

  if headline.interval is some(interval) and interval <= 0s { fail :interval_not_positive }
}

pub fn Headline.has_expired(self, now: Moment) -> Bool {
  claim (not result) == if @expires is some(end) { now < end } else { true }

  @expires is some(end) and now >= end
}

pub fn Headline.is_held(self, now: Moment) -> Bool {
  claim (not result) == if @starts is some(start) { start <= now } else { true }

  @starts is some(start) and now < start
}

pub spec fn Headline.has_valid_times(self) -> Bool {
  (if @starts is some(start) and @expires is some(end) { start < end } else { true })
    and if @interval is some(interval) { interval > 0s } else { true }
}

// Whether it may begin, since it isn't held and hasn't expired.
pub spec fn Headline.is_live(self, now: Moment) -> Bool {
  not @is_held(now) and not @has_expired(now)
}
