// Finds the rows whose marks may not fit. Marks that don't say whom they're for are spread over all
// of a row's boxes, though they may all be meant for the few that the totals use.
import ./people { all_ages }
import ./placing { PlacedStrip }
import ./plan { Activity, Id }
import ./strips { Slot }
import ./tally { Tally, TallyBox }

pub data CrampedRow { activity: Activity, marks: Int, room: Int }

pub fn marks_for_everyone(activity: Activity) -> Int {
  activity.workload.sum(line => if line.group.ages == all_ages and line.group.sexes == :everyone {
    line.marks
  } else {
    0
  })
}

spec fn is_added_up(worked_out: Tally, box: TallyBox) -> Bool {
  worked_out.all_lines().any(line => line.answer is :sum(parts) and parts.has(box))
}

// The room, at five marks to a square, in each of the activity's printed boxes that some sum uses.
pub spec fn rooms_in_use(activity: Id, worked_out: Tally, printed: [PlacedStrip]) -> [Int] {
  printed.flat_map(placed => rooms_on(placed, activity, worked_out, placed.strip.slots))
}

spec fn rooms_on(placed: PlacedStrip, activity: Id, worked_out: Tally, slots: [Slot]) -> [Int] {
  slots
    .filter(slot => placed.activity.id == activity and is_added_up(worked_out, slot.need.box))
    .map(slot => slot.columns * placed.strip.lines * 5)
}

pub spec fn is_cramped(activity: Activity, worked_out: Tally, printed: [PlacedStrip]) -> Bool {
  rooms = rooms_in_use(activity.id, worked_out, printed)
  not rooms.is_empty() and rooms.sum() < marks_for_everyone(activity)
}

fn boxes_in_use(worked_out: Tally) -> Set<TallyBox> {
  claim every box: TallyBox { result.has(box) == is_added_up(worked_out, box) }

  Set.of(worked_out.all_lines()
    .flat_map(line => if line.answer is :sum(parts) { parts } else { [] }))
}

spec fn total_of(rooms: [Int]) -> Int? {
  if rooms.is_empty() { none } else { rooms.sum() }
}

// An activity is left out if no sum uses any of its boxes.
fn room_by_activity(worked_out: Tally, printed: [PlacedStrip]) -> Map<Id, Int> {
  claim every id: Id {
    result.get(id) == total_of(rooms_in_use(id, worked_out, printed))
  }

  used = boxes_in_use(worked_out)
  var room = Map<Id, Int>()
  for at, placed in printed {
    invariant every id: Id {
      room.get(id) == total_of(rooms_in_use(id, worked_out, printed[..at]))
    }

    for place, slot in placed.strip.slots {
      invariant every id: Id {
        room.get(id) == total_of(
          rooms_in_use(id, worked_out, printed[..at])
            + rooms_on(placed, id, worked_out, placed.strip.slots[..place])
        )
      }

      if used.has(slot.need.box) {
        room.get_or_insert(placed.activity.id, 0) += placed.strip.room_in(slot)
      }
    }
  }

  room
}

pub fn cramped(
  activities: [Activity],
  worked_out: Tally,
  printed: [PlacedStrip],
) -> List<CrampedRow> {
  claim result.map(row => row.activity)
    == activities.filter(row => is_cramped(row, worked_out, printed))
  claim every row in result {
    row.marks == marks_for_everyone(row.activity)
      and row.room == rooms_in_use(row.activity.id, worked_out, printed).sum()
  }

  rooms = room_by_activity(worked_out, printed)
  var found = List<CrampedRow>()
  for activity in activities {
    room = rooms.get(activity.id) else continue
    marks = marks_for_everyone(activity)
    if room < marks { found.push(CrampedRow { activity, marks, room }) }
  }

  found
}
