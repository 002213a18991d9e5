import icons { Icon }

// The buttons that change and delete a total, a table or an activity.
pub view RowButtons(name: Str, on.change, on.delete) {
  <div class="row-buttons">
    <button class="ghost icon small" aria-label="Change {name}" on.click={on.change()}>
      <Icon name={icons.pencil}/>
    </button>
    <button class="ghost icon small" aria-label="Delete {name}" on.click={on.delete()}>
      <Icon name={icons.trash_2}/>
    </button>
  </div>
}
