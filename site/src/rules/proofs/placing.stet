// The step toward the claim of `place_strips` that each row is as low as it can be.
part of placing

// Rows stay as low as they can be when one activity's strips are put after those of others.
proof fn stay_lowest(earlier: [PlacedStrip], later: [PlacedStrip], activity: Id) {
  require every placed in earlier {
    placed.activity.id != activity and is_lowest(placed.activity.id, earlier)
  }

  require later.all(placed => placed.activity.id == activity), is_lowest(activity, later)
  claim every placed in earlier + later { is_lowest(placed.activity.id, earlier + later) }

  prove (earlier + later).filter(placed => placed.activity.id == activity)
    == later.filter(placed => placed.activity.id == activity)
  prove every one in earlier {
    (earlier + later).filter(placed => placed.activity.id == one.activity.id)
      == earlier.filter(placed => placed.activity.id == one.activity.id)
  }
}
