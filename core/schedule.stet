// The moments at which the map is looked at. A summary can't be looked inside, so no stretch may
// go past one of them.

// The time between two looks. The chosen moments cut time into eras, which are numbered from 0,
// and the checks for changes cut it into periods. Each includes the moment that ends it.
pub data Span { era: Int, period: Int }

pub spec fn Span.is_by(self, later: Span) -> Bool { @era <= later.era and @period <= later.period }

// The dates after `start`, up to and including `end`.
pub data Window { start: Moment, end: Moment } where start <= end

pub fn Window.has(self, date: Moment) -> Bool { @start < date <= @end }

pub type Schedule { moments: List<Moment>, check_every: Duration where it > 0s }
  claim @moments.is_sorted()

pub spec fn Schedule.is_chosen(self, moment: Moment) -> Bool { @moments.has(moment) }

// Whether it looks at just these moments, and checks at this interval.
pub spec fn Schedule.follows(self, moments: [Moment], check_every: Duration) -> Bool {
  @check_every == check_every and every moment: Moment { @is_chosen(moment) == moments.has(moment) }
}

pub fn Schedule.new(moments: [Moment], check_every: Duration) -> Schedule {
  require check_every > 0s
  claim result.follows(moments, check_every)

  Schedule { moments: moments.sorted(), check_every }
}

pub fn Schedule.span_of(self, time: Moment) -> Span {
  // A period has the time after one check, up to and including the next.
  claim (result.period - 1) * @check_every.micros()
    < time.micros()
    <= result.period * @check_every.micros()

  Span { era: @era_of(time), period: time.micros().ceil_div(@check_every.micros()) }
}

pub proof fn spans_keep_order(times: Schedule, earlier: Moment, later: Moment) {
  require earlier <= later
  claim times.span_of(earlier).is_by(times.span_of(later))
}

// Returns none if the moment isn't a chosen one.
pub fn Schedule.era_ending_at(self, moment: Moment) -> Int? {
  claim (result is not none) == @moments.has(moment)

  // Its era and the earlier ones have all the time up to the moment, and none from after it.
  claim if result is some(last) {
    every time: Moment { (@span_of(time).era <= last) == (time <= moment) }
  }

  era = @era_of(moment)
  if @moments.get(era) == moment { era } else { none }
}

fn Schedule.era_of(self, time: Moment) -> Int { @moments.partition_point(moment => moment < time) }

// The dates of the checks, when the latest scan is from this moment.
pub data Dates { check_every: Duration where it > 0s, latest: Moment }

pub fn Schedule.dates(self, latest: Moment) -> Dates { Dates { check_every: @check_every, latest } }

// The date of the check that ends a period. Until the scans get that far, it's the latest one's.
pub fn Dates.of(self, period: Int) -> Moment {
  require (period - 1) * @check_every.micros() < @latest.micros()
  claim result.micros() == @micros_of(period)
  claim every earlier: Int {
    if earlier < period { @micros_of(earlier) < result.micros() }
  }

  Moment.checked_from_micros(min(period * @check_every.micros(), @latest.micros()))
    else panic("a period that's checked has a scan")
}

pub spec fn Dates.micros_of(self, period: Int) -> Int {
  opaque
  min(period * @check_every.micros(), @latest.micros())
}
