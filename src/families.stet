// Sorts events into families, knowing only how alike they are. Events and families are both
// numbered from 0, in the order that they appeared.
import ./shape { Likeness }

pub type Families {
  // Two events match if they're at least this alike.
  pub readonly min_likeness: Likeness,
  // The family of each event.
  pub readonly of_event: List<Size?> = [],
  pub readonly count: Size = 0,
}
  claim every family in @of_event {
    if family is some(number) { number < @count }
  }

pub fn Families.new(min_likeness: Likeness) -> Families { Families { min_likeness } }

// Adds an event, given its likeness to each earlier one.
pub fn Families.add(edit self, likenesses: [Likeness]) {
  require likenesses.size == @of_event.size

  claim @of_event.size == likenesses.size + 1 and @min_likeness == old @min_likeness

  // No event ever leaves its family.
  claim every event, family in old @of_event {
    if family is not none { @of_event[event] == family }
  }

  // The new event is in a family only along with an event that it matches.
  claim if @of_event[likenesses.size] is some(family) {
    any event, likeness in likenesses { likeness >= @min_likeness and @of_event[event] == family }
  }

  // It joins an existing family only by matching one of that family's members.
  claim if @of_event[likenesses.size] is some(family) and family < old @count {
    any event, likeness in likenesses {
      likeness >= @min_likeness and (old @of_event)[event] == family
    }
  }

  // It joins the family of its best match among the events that have one.
  claim every event in 0..likenesses.size {
    if is_best_member(old self, likenesses, event) {
      @of_event[likenesses.size] == (old @of_event)[event]
    }
  }

  // It starts a family just when it has matches and none of them has one.
  claim if starts_family(old self, likenesses) {
    @of_event[likenesses.size] == old @count and @count == old @count + 1
  } else {
    @count == old @count
  }

  // Its matches that had no family come with it.
  claim every event, likeness in likenesses {
    if likeness >= @min_likeness and (old @of_event)[event] is none {
      @of_event[event] == @of_event[likenesses.size]
    }
  }

  // An earlier event gains a family only by matching the new one, and it's the new one's family.
  claim every event, likeness in likenesses {
    if @of_event[event] != (old @of_event)[event] {
      likeness >= @min_likeness and @of_event[event] == @of_event[likenesses.size]
    }
  }

  // Neither of two matching events is left without a family.
  claim every event, likeness in likenesses {
    if likeness >= @min_likeness {
      @of_event[event] is not none and @of_event[likenesses.size] is not none
    }
  }

  if likenesses.all(likeness => likeness < @min_likeness) {
    @of_event.push(none)
    return
  }

  // A family comes before a better match that has none, or one source would soon have several.
  family = if @closest_member(likenesses) is some(member) {
    @of_event[member]
  } else {
    @count += 1
    @count - 1
  }

  for event, likeness in likenesses {
    if likeness >= @min_likeness and @of_event[event] is none { @of_event[event] = family }
  }

  @of_event.push(family)
}

// Whether `event` has a family and matches, and no other that has one is more alike, or is as alike
// and earlier.
pub spec fn is_best_member(families: Families, likenesses: [Likeness], event: Int) -> Bool {
  likenesses.size == families.of_event.size
    and 0 <= event < likenesses.size
    and families.of_event[event] is not none
    and likenesses[event] >= families.min_likeness
    and every other, family in families.of_event {
      family is none
        or likenesses[other] < likenesses[event]
        or (likenesses[other] == likenesses[event] and other >= event)
    }
}

spec fn starts_family(families: Families, likenesses: [Likeness]) -> Bool {
  likenesses.any(likeness => likeness >= families.min_likeness)
    and every event, likeness in likenesses {
      if likeness >= families.min_likeness { families.of_event.get(event) is some(none) }
    }
}

// Returns the best match among the events that have a family. The earliest wins a tie.
fn Families.closest_member(self, likenesses: [Likeness]) -> Size? {
  require likenesses.size == @of_event.size

  claim if result is some(best) {
    best < likenesses.size and likenesses[best] >= @min_likeness and @of_event[best] is not none
  }

  claim every event, likeness in likenesses {
    if likeness >= @min_likeness and @of_event[event] is not none {
      result is some(best) and likenesses[best] >= likeness
    }
  }

  claim if result is some(best) { is_best_member(self, likenesses, best) }

  var closest: Size? = none
  for event, likeness in likenesses {
    if likeness < @min_likeness or @of_event[event] is none { continue }
    if closest is some(best) and likenesses[best] >= likeness { continue }
    closest = event
  }

  closest
}

// Returns a family's events, oldest first.
pub fn Families.members(self, family: Size) -> List<Size> {
  claim every event in result { event < @of_event.size and @of_event[event] == family }
  claim every event, its_family in @of_event {
    if its_family == family { result.has(event) }
  }

  var members = List<Size>()
  for event, its_family in @of_event {
    if its_family == family { members.push(event) }
  }

  members
}

pub proof fn no_event_is_in_two_families(families: Families, a: Size, b: Size) {
  require a != b

  claim every event in families.members(a) { not families.members(b).has(event) }
}
