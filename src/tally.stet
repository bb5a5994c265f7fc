// What a search has asked and found so far, and the line that it prints.
import addr { Endpoint }
import json { Json }
import ./contacts { Answer }
import ./id { Distance }
import ./radius { Outcome }
import ./search_settings { Want }
import ./topics { Topic }

// `arrivals` has how long after `started` each advertiser came for the first time. `has_unread` is
// true once a node's time has run out before it was read to the finish.
pub type Tally {
  pub readonly want: Want?,
  started: MonotonicTime,
  pub readonly arrivals: Map<Endpoint, Duration> = Map(),
  rounds: Int = 0,
  pub readonly asked: Int = 0,
  pages: Int = 0,
  throttled: Int = 0,
  silent: Int = 0,
  has_unread: Bool = false,
}
  claim @throttled >= 0 and @silent >= 0

pub spec fn is_miss(outcome: Outcome) -> Bool { outcome.reply is some(:ticket(_)) | none }

pub spec fn Tally.has_missed(self) -> Bool { @throttled > 0 or @silent > 0 or @has_unread }

pub fn Tally.new(want: Want?, started: MonotonicTime) -> Tally { Tally { want, started } }

// Without `--want`, one advertiser is enough.
pub fn Tally.has_enough(self) -> Bool { @arrivals.size >= (@want else 1) }

fn Tally.add(edit self, answer: Answer) {
  claim @want == old @want and @asked == old @asked
  claim @has_missed() == ((old self).has_missed() or is_miss(answer.outcome))
  claim every advertiser: Endpoint {
    @arrivals.has(advertiser)
      == ((old @arrivals).has(advertiser)
        or (answer.outcome.reply is some(:listed(list)) and list.has(advertiser)))
  }

  if answer.outcome.finding() is :throttled { @throttled += 1 }
  if answer.outcome.finding() is :silent { @silent += 1 }
  if answer.outcome.reply is some(:listed(list)) {
    // A round's answers are in order of distance, and not of time.
    elapsed = answer.arrived - @started
    for advertiser in list {
      edit arrival = @arrivals.get_or_insert(advertiser, elapsed)
      arrival = min(arrival, elapsed)
    }
  }
}

pub fn Tally.add_round(edit self, answers: [Answer]) {
  claim @want == old @want and @asked == old @asked + answers.size
  claim @has_missed() == ((old self).has_missed() or answers.any(answer => is_miss(answer.outcome)))

  @rounds += 1
  for answer in answers {
    @asked += 1
    @add(answer)
  }
}

pub fn Tally.add_page(edit self, answer: Answer) {
  @pages += 1
  @add(answer)
}

pub fn Tally.leave_unread(edit self) { @has_unread = true }

pub type Ending is Json = enough | all | partial

// A search that's short reads every full list, and only a ticket, silence or `--read-time` stops it
// early.
fn Tally.ending(self, peers: Size) -> Ending {
  if @has_enough() { return :enough }
  if @asked == peers and @throttled == 0 and @silent == 0 and not @has_unread {
    :all
  } else {
    :partial
  }
}

// One line of output. README.md describes the fields.
pub data Report is Json {
  search: Text,
  advertisers: List<Endpoint>,
  first_found_us: Int?,
  rounds: Int,
  asked: Int,
  throttled: Int,
  silent: Int,
  radius: Int,
  pages: Int? = none,
  enough_us: Int? = none,
  ended: Ending? = none,
}

pub fn Tally.report(self, topic: Topic, radius: Distance) -> Report {
  claim (result.ended is some(:enough)) == (@want is some(n) and result.advertisers.size >= n)
  claim (result.enough_us is not none) == (result.ended is some(:enough))
  claim (result.ended is some(:all))
    == (@want is not none
      and not @has_enough()
      and @asked == topic.contacts.size
      and not @has_missed())

  times = @arrivals.map((_, arrival) => arrival.micros()).sorted()
  report = Report {
    search: topic.name,
    advertisers: @arrivals.keys(),
    first_found_us: times.first(),
    rounds: @rounds,
    asked: @asked,
    throttled: @throttled,
    silent: @silent,
    radius,
  }

  want = @want else return report
  Report {
    ..report,
    pages: @pages,
    enough_us: times.get(want - 1),
    ended: @ending(topic.contacts.size),
  }
}
