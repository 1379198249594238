// Times the work on a network's archive: 100 gauges of fifty years each, or as many as you ask.
// Making up a gauge's record isn't timed. The times go to standard error, and a checksum of all the
// results goes to standard output, so that two builds can be compared.
import crc
import readings { Coverage, Policy, Rating, Reading, Warnings }
import ./network { Gauge }

type Stopwatch { since: MonotonicTime, steps: Map<Text, Duration> = Map() }

fn Stopwatch.lap(edit self, step: Str) {
  now = Clock.monotonic()
  @steps.get_or_insert(step, 0s) += now - @since
  @since = now
}

data Published { flows: List<u8>, days: List<u8>, text: Text }

// A caller can pass the package a whole series, or loop over the readings itself.
type Calls = whole_series | one_by_one

fn publish(take gauge: Gauge, calls: Calls, policy: Policy, edit watch: Stopwatch) -> Published {
  Gauge { record, offset, points } = take gauge
  is_text = record is :text(_)
  var stages = match take record {
    :stored(bytes) => readings.decode(bytes)
    :text(text) => match calls {
      :whole_series => readings.parse_lines(text)
      :one_by_one => text.lines().map(line => Reading.parse(line))
    }
  }

  watch.lap(if is_text { "parse" } else { "decode" })
  match calls {
    :whole_series => readings.add_to_each(edit stages, offset, policy)
    :one_by_one => {
      for edit stage in stages { stage = stage.plus(offset, policy) }
    }
  }

  watch.lap("offset")
  match calls {
    :whole_series => readings.scale_each(edit stages, 3048, 10_000, 3, policy)
    :one_by_one => {
      for edit stage in stages { stage = stage.scaled(3048, 10_000, 3, policy) }
    }
  }

  watch.lap("meters")
  rating = Rating.new(points, 2)
  flows = match calls {
    :whole_series => {
      rating.convert_each(edit stages, policy)
      stages
    }
    :one_by_one => rating.flows(stages, policy)
  }

  watch.lap("flows")
  var daily = List<Reading>()
  for day in readings.summarize_days(flows, network.per_day, policy) {
    daily.extend([day.mean, day.minimum, day.maximum, day.total])
  }

  watch.lap("summarize")
  (stored_flows, stored_days) = (readings.encode(flows), readings.encode(daily))
  watch.lap("encode")
  var text: Text = ""
  if is_text {
    match calls {
      :whole_series => text = readings.to_lines(flows)
      :one_by_one => {
        for flow in flows { text.add("{flow}\n") }
      }
    }

    watch.lap("print")
  }

  Published { flows: stored_flows, days: stored_days, text }
}

fn asked() -> (Calls, Size)? {
  match Env.args() {
    [] => (:whole_series, 100)
    [calls] => (try Calls.from_name(calls), 100)
    [calls, gauges] => (try Calls.from_name(calls), try Size.of(try gauges.to_int()))
    else => none
  }
}

fn main() -> u8 {
  (calls, gauges) = asked() else {
    Log.line("usage: archive [whole_series|one_by_one [GAUGES]]")
    return 2
  }

  policy = Policy {
    estimated_when: Warnings.of([:ice]),
    coverage: Coverage { usable: 80, out_of: 100 },
  }

  var watch = Stopwatch { since: Clock.monotonic() }, checksum: u32 = 0
  for number in 0..gauges {
    gauge = network.gauge(number, 50)
    watch.since = Clock.monotonic()
    published = publish(gauge, calls, policy, edit watch)
    watch.lap("free")
    for bytes in [published.flows[..], published.days[..], published.text.bytes] {
      checksum = crc.crc32(checksum, bytes)
    }
  }

  var total = 0s
  for step, time in watch.steps {
    Log.line("{step} {time.ms()} ms")
    total += time
  }

  Log.line("in all {total.ms()} ms")
  Console.print(checksum.hex(8))
  0
}
