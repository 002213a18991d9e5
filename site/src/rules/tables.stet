// An office's table of ages by sex, and the totals that its cells stand for.
import ./age_groups { AgeGroups }
import ./people { Ages, Group, Sexes }
import ./plan { Counting, Id, Name, Total }
import ./wording

// `sexes` is all that the columns take in between them.
pub table Columns   | label: Str                   | sexes: Sexes {
  any_sex           | "Any sex"                    | :everyone
  female            | "Female"                     | :only(:female)
  male              | "Male"                       | :only(:male)
  female_male       | "Female and Male"            | :all_but(:other)
  female_male_other | "Female, Male and Other sex" | :everyone
}

pub fn Columns.each(self) -> List<Sexes> {
  match self {
    :any_sex | :female | :male => [@sexes]
    :female_male => [:only(:female), :only(:male)]
    :female_male_other => [:only(:female), :only(:male), :only(:other)]
  }
}

pub data Table {
  key id: Id,
  office: Id,
  name: Name,
  activities: List<Id>,
  groups: AgeGroups,
  columns: Columns = :any_sex,
  with_totals: Bool = false,
  counting: Counting = :times,
} where not activities.is_empty()

// The ages of each row. Any Total row comes last.
pub fn Table.row_ages(self) -> List<Ages> {
  each = @groups.rows.map(row => row.ages)
  if @with_totals and each.size > 1 { each + [@groups.ages()] } else { each }
}

// The sexes of each column. Any Total column comes last.
pub fn Table.column_sexes(self) -> List<Sexes> {
  each = @columns.each()
  if @with_totals and each.size > 1 { each + [@columns.sexes] } else { each }
}

// A cell has its table's id and name, and is told from the other cells by its people.
pub fn Table.cell(self, ages: Ages, sexes: Sexes) -> Total {
  Total {
    id: @id,
    office: @office,
    name: @name,
    activities: @activities,
    group: Group { ages, sexes },
    counting: @counting,
  }
}

pub fn Table.cells_in(self, ages: Ages) -> List<Total> {
  @column_sexes().map(sexes => @cell(ages, sexes))
}

// Every cell, Total cells too, row by row.
pub fn Table.cells(self) -> List<Total> { @row_ages().flat_map(ages => @cells_in(ages)) }

pub data RowHeading { text: Text, note: Text? = none }

pub fn Table.row_heading(self, row: Int) -> RowHeading {
  group = @groups.rows.get(row) else return RowHeading { text: "Total" }
  RowHeading { text: group.heading, note: group.note() }
}

pub fn Table.column_headings(self) -> List<Text> {
  each = @columns.each()
  @column_sexes().map(sexes => if each.has(sexes) { wording.sexes_label(sexes) } else { "Total" })
}

pub fn Columns.note(self) -> Text? {
  if self == :female_male { "Other sexes are left out of this table." } else { none }
}
