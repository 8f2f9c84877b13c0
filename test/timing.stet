// What the scripts in this folder share, to grow plans and time them.

import floorplan { Options, Outcome, Outline, RoomKind, Span, Wishes }
import random

pub fn kind(name: Str, width: Span, length: Span, count: Int) -> RoomKind {
  RoomKind { name, width, length, count }
}

// About 18,000 of these fill a grid of a million cells.
pub fn mid_sized(name: Str, count: Int) -> RoomKind { kind(name, Span(3, 6), Span(4, 9), count) }

pub fn timed_grow(
  title: Str,
  wishes: Wishes,
  outline: Outline,
  options: Options,
  seed: Int,
) -> (Outcome, Duration) {
  var rng = random.new(seed)
  (outcome, time) = timed(() => floorplan.grow(wishes, outline, edit rng, options))
  Console.print("{title}: {outcome.plan.rooms.size} rooms in {time}")
  (outcome, time)
}

pub fn timed<T, E>(work: fn() -> T fails E) -> (T, Duration) {
  started = Clock.monotonic()
  answer = work()
  (answer, Clock.monotonic() - started)
}

// Times one attempt that fills a grid of a million cells. A limit that's a multiple of this suits
// any machine.
pub fn time_to_fill() -> Duration {
  wishes = Wishes { kinds: [mid_sized("room", 1_000_000)] }
  timed_grow("a full grid", wishes, Outline.rectangle(1000, 1000), Options { attempts: 1 }, 1).1
}

// Panics if the plan takes longer than the limit.
pub fn grow_within(
  limit: Duration,
  title: Str,
  wishes: Wishes,
  outline: Outline,
  options: Options = Options { attempts: 1 },
  seed: Int = 0,
) -> Outcome {
  (outcome, time) = timed_grow("{title}, within {limit}", wishes, outline, options, seed)
  if time > limit { panic("a plan took too long") }
  outcome
}
