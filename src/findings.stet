// What has been found so far: the events, and their families.
import ./detector { Detection }
import ./families { Families }
import ./filter { Level }
import ./samples { Rate }
import ./shape { Fit, Likeness, Shape }
import ./timing { Timeline }

// The earlier event that another is most like, even if that's too little for a match.
pub data Closest { event: Size, fit: Fit }

// Its largest swing is at `peak`, and `counts` is the size of that.
pub data Event {
  onset: Moment,
  peak: Moment,
  end: Moment,
  counts: F64,
  shape: Shape,
  closest: Closest?,
}

pub type Findings { pub readonly events: List<Event> = [], pub readonly families: Families }
  claim @events.size == @families.of_event.size

  // An event is in a family only if its shape matches another member's.
  claim every event, family in @families.of_event {
    family is none or any other, its_family in @families.of_event {
      its_family == family and is_match(@events, @families.min_likeness, event, other)
    }
  }

  // Two events that match are never left without a family.
  claim every event, family in @families.of_event {
    every other in 0..@events.size {
      if is_match(@events, @families.min_likeness, event, other) { family is not none }
    }
  }

  // The families depend on nothing but the events' shapes and their order.
  claim families_of(@events.map(event => event.shape), @families.min_likeness) == @families

pub spec fn is_listed_as(detection: Detection, timeline: Timeline, event: Event) -> Bool {
  event.onset == timeline.time_of(detection.onset)
    and event.peak == timeline.time_of(detection.peak)
    and event.end == timeline.time_of(detection.end)
    and shape_of(detection.levels, timeline.rate()) is some(shape)
    and identical(event.shape, shape)
}

pub spec fn families_of(shapes: [Shape], min_likeness: Likeness) -> Families? {
  last = shapes.last() else return Families.new(min_likeness)
  earlier = shapes[..shapes.size - 1]
  before = try families_of(earlier, min_likeness)
  if before.of_event.size != earlier.size { return none }
  with_event(before, earlier.map(other => likeness(last, other) else 0))
}

spec fn is_match(events: [Event], min_likeness: Int, a: Int, b: Int) -> Bool {
  (earlier, later) = (min(a, b), max(a, b))
  0 <= earlier < later < events.size
    and likeness(events[later].shape, events[earlier].shape) is some(found)
    and found >= min_likeness
}

spec fn is_best_match(findings: Findings, shape: Shape, event: Int) -> Bool {
  findings.families.of_event.get(event) is some(some(_))
    and likeness(shape, findings.events[event].shape) is some(best)
    and best >= findings.families.min_likeness
    and every other, family in findings.families.of_event {
      if family is not none and likeness(shape, findings.events[other].shape) is some(found) {
        found < best or (found == best and other >= event)
      }
    }
}

// Only proofs call these three, and to them each is none if it would panic.
pub fn shape_of(levels: [Level], rate: Rate) -> Shape? { Shape.of(levels, rate) }
fn likeness(later: Shape, earlier: Shape) -> Likeness? { later.fit(earlier).likeness }

fn with_event(families: Families, likenesses: [Likeness]) -> Families? {
  var next = copy families
  next.add(likenesses)
  next
}

pub fn Findings.new(min_likeness: Likeness) -> Findings {
  Findings { families: Families.new(min_likeness) }
}

// `gain` is that of the filter that the detection came through.
pub fn Findings.add(edit self, detection: Detection, timeline: Timeline, gain: Size) {
  claim @families.min_likeness == old @families.min_likeness
  claim @events.size == old @events.size + 1 and (old @events).is_prefix_of(@events)
  claim is_listed_as(detection, timeline, @events[old @events.size])

  // It joins the family of the earlier event that it's most like, among those that have one.
  claim if Shape.of(detection.levels, timeline.rate()) returns shape {
    every event in 0..old @events.size {
      if is_best_match(old self, shape, event) {
        @families.of_event[old @events.size] == (old @families.of_event)[event]
      }
    }
  }

  shape = Shape.of(detection.levels, timeline.rate())
  fits = @fits_of(shape)
  spec shapes = @events.map(event => event.shape)
  prove fits.map(fit => fit.likeness) == shapes.map(other => likeness(shape, other) else 0)
  @families.add(fits.map(fit => fit.likeness))
  spec after = shapes + [shape]
  prove with_event(old @families, shapes.map(other => likeness(shape, other) else 0)) == @families
  prove families_of(after, @families.min_likeness) == @families
  @events.push(Event {
    onset: timeline.time_of(detection.onset),
    peak: timeline.time_of(detection.peak),
    end: timeline.time_of(detection.end),
    counts: filter.to_counts(detection.height, gain),
    shape,
    closest: fits
      .find_min_by(fit => -fit.likeness)
      .map(event => Closest { event, fit: fits[event] }),
  })

  prove identical(@events.map(event => event.shape), after)
}

fn Findings.fits_of(self, shape: Shape) -> List<Fit> {
  @events.map(event => shape.fit(event.shape))
}

// `wait` is the time since the family's previous event.
pub data Repeat { event: Size, onset: Moment, counts: F64, wait: Duration? }

// Returns a family's events, oldest first.
pub fn Findings.repeats(self, family: Size) -> List<Repeat> {
  var repeats = List<Repeat>()
  for event in @families.members(family) {
    (onset, counts) = (@events[event].onset, @events[event].counts)
    wait = repeats.last().map(previous => onset - previous.onset)
    repeats.push(Repeat { event, onset, counts, wait })
  }

  repeats
}
