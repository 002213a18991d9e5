// The practice marks. They're never saved, and they reach the paper only during practice.
import ./rules/month
import ./rules/tally { Event, TallyBox }
import ./steps
import ./workbench

pub var events = List<Event>()

pub live is_shown = steps.current == :practice and not @events.is_empty()

pub fn mark(event: Event) { @events.push(event) }

pub fn fill() {
  @events = month.make_up(workbench.plan, u64(Random.below(1 << 48)))
}

pub fn clear() { @events.clear() }

// What to write in the blank for these boxes, if anything.
pub fn written(boxes: [TallyBox]) -> Int? {
  if @is_shown { month.add_up(@events, boxes) } else { none }
}
