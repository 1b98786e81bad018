// Fits a batch's events among those that are saved with the same boot and uptime. An event's tie
// names it and never changes, while its place orders it, and gives way when another goes before it.
import ./event { max_per_uptime, Place, Tie }
import ./state { Report }

pub data Kept { tie: Tie, place: Place, report: Report }
pub data Spot { tie: Tie, place: Place }

fn Kept.spot(self) -> Spot { Spot { tie: @tie, place: @place } }

// For each line of a batch, its place, and the saved event that it repeats, if there is one.
data Fit { places: List<Int>, repeats: List<Spot?> }

// Returns none if there's no room. `kept` is what's saved, in its order. Each of those stands for
// just one of the batch, which keeps both copies of a line that was logged twice in one tick.
pub fn spots_for(batch: [Report], kept: [Kept]) -> List<Spot>? {
  require batch.size <= max_per_uptime  // A longer one could leave no tie free.

  fit = settle_order(batch, kept) else fit_around(batch, kept)
  with_ties(fit, kept)
}

// A batch that has all that's saved, in the saved order, settles the order of its uptime. Returns
// none for any other.
//
// Such a batch gives every saved event its place afresh, so any rising places go with any repeats.
// The repeats decide which lines keep the saved ids, and the places only where gaps are left for
// deleted events to come back to.
fn settle_order(batch: [Report], kept: [Kept]) -> Fit? {
  repeats = try first_fit(batch, kept)
  has_line_to_insert = repeats[..kept.size].any(repeat => repeat is none)
  if has_line_to_insert and unbroken_run(batch, kept, kept.size) is some(places) {
    return Fit { places, repeats }
  }

  Fit { places: make_room(repeats), repeats }
}

// Takes each saved event in turn for the first line that it could be. Returns none if there isn't
// one.
fn first_fit(batch: [Report], kept: [Kept]) -> List<Spot?>? {
  var repeats = List<Spot?>.filled(batch.size, none), from: Size = 0
  for each in kept {
    at = from + (try batch[from..].find(each.report))
    repeats[at] = each.spot()
    from = at + 1
  }

  repeats
}

// Moves saved events along to fit the new ones in. The gaps that deleted events left are kept if
// there's room, so that those can come back.
fn make_room(repeats: [Spot?]) -> List<Int> {
  var places = List<Int>(), next = 0, shift = 0
  for repeat in repeats {
    if repeat is some(spot) {
      shift = max(shift, next - spot.place)
      next = spot.place + shift
    }

    places.push(next)
    next += 1
  }

  if next <= max_per_uptime { places } else { List.filled_by(repeats.size, i => i) }
}

// Any other batch moves nothing, so a line repeats whatever is saved in the place that it gets. New
// lines go last, unless that would break the batch's order and it fits the gaps instead.
fn fit_around(batch: [Report], kept: [Kept]) -> Fit {
  var places = new_lines_last(batch, kept)
  if not places.is_sorted() {
    repeat_count = places.count(place => place < end_of(kept))
    if unbroken_run(batch, kept, repeat_count) is some(run) { places = run }
  }

  by_place = Map.of(kept, each => (Int(each.place), each.spot()))
  Fit { repeats: places.map(place => by_place.get(place)), places }
}

// The place after the last saved event's.
fn end_of(kept: [Kept]) -> Int {
  if kept.last() is some(last) { last.place + 1 } else { 0 }
}

// Gives each line the place of the first saved copy that's left, or else the next one at the end.
fn new_lines_last(batch: [Report], kept: [Kept]) -> List<Int> {
  var unmatched = List<Size>.filled_by(kept.size, at => at)
  var places = List<Int>(), next = end_of(kept)
  for report in batch {
    if unmatched.find_where(at => kept[at].report == report) is some(found) {
      places.push(kept[unmatched.remove(found)].place)
    } else {
      places.push(next)
      next += 1
    }
  }

  places
}

// Looks for where the batch was saved before some of its events were deleted. That's the first run
// of places in which `repeat_count` of its lines meet their saved copies, and the rest find gaps.
fn unbroken_run(batch: [Report], kept: [Kept], repeat_count: Int) -> List<Int>? {
  by_place = Map.of(kept, each => (each.place, each.report))
  for first in 0..end_of(kept) {
    if repeats_from(first, batch, by_place) == repeat_count {
      return List.filled_by(batch.size, i => first + i)
    }
  }

  none
}

// How many of the batch are repeats if it's placed from `first`, or none if it doesn't fit there.
fn repeats_from(first: Int, batch: [Report], kept: Map<Place, Report>) -> Int? {
  var repeats = 0
  for i, report in batch {
    saved = kept.get(try Place.of(first + i)) else continue
    if saved != report { return none }
    repeats += 1
  }

  repeats
}

// Gives each new event the first free tie from its place on, going round to 0 if need be.
fn with_ties(fit: Fit, kept: [Kept]) -> List<Spot>? {
  var taken = Set.of(kept.map(each => each.tie)), spots = List<Spot>()
  for i, repeat in fit.repeats {
    place = try Place.of(fit.places[i])
    var tie: Tie = repeat?.tie else place

    // There are as many ties as places, so one is free.
    while repeat is none and taken.has(tie) { tie = (tie + 1) % max_per_uptime }
    taken.add(tie)
    spots.push(Spot { tie, place })
  }

  spots
}
