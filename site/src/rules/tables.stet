// An office's table of ages by sex, and the totals that its cells stand for.
import ./age_groups { AgeGroups }
import ./people { Ages, Group, Person, Sex, Sexes }
import ./plan { Counting, Id, Name, Total }
import ./wording

// `sexes` is all that the columns take in between them.
pub table Columns   | label: Str                   | sexes: Sexes {
  any_sex           | "Any sex"                    | :everyone
  female            | "Female"                     | :only(:female)
  male              | "Male"                       | :only(:male)
  female_male       | "Female and Male"            | :all_but(:other)
  female_male_other | "Female, Male and Other sex" | :everyone
}

pub fn Columns.each(self) -> List<Sexes> {
  match self {
    :any_sex | :female | :male => [@sexes]
    :female_male => [:only(:female), :only(:male)]
    :female_male_other => [:only(:female), :only(:male), :only(:other)]
  }
}

pub data Table {
  key id: Id,
  office: Id,
  name: Name,
  activities: List<Id>,
  groups: AgeGroups,
  columns: Columns = :any_sex,
  with_totals: Bool = false,
  counting: Counting = :times,
} where not activities.is_empty()

// The ages of each row. Any Total row comes last.
pub fn Table.row_ages(self) -> List<Ages> {
  claim never panics
  claim result.size <= age_groups.most_groups + 1

  each = @groups.rows.map(row => row.ages)
  if @with_totals and each.size > 1 { each + [@groups.ages()] } else { each }
}

// The sexes of each column. Any Total column comes last.
pub fn Table.column_sexes(self) -> List<Sexes> {
  claim never panics
  claim result.size <= 4

  each = @columns.each()
  if @with_totals and each.size > 1 { each + [@columns.sexes] } else { each }
}

// A cell has its table's id and name, and is told from the other cells by its people.
pub fn Table.cell(self, ages: Ages, sexes: Sexes) -> Total {
  Total {
    id: @id,
    office: @office,
    name: @name,
    activities: @activities,
    group: Group { ages, sexes },
    counting: @counting,
  }
}

pub fn Table.cells_in(self, ages: Ages) -> List<Total> {
  claim never panics

  @column_sexes().map(sexes => @cell(ages, sexes))
}

// Every cell, Total cells too, row by row.
pub fn Table.cells(self) -> List<Total> {
  claim never panics
  claim result.size <= 4 * @row_ages().size

  @row_ages().flat_map(ages => @cells_in(ages))
}

// Totals aside, everyone within a table's ages and sexes is in one cell, and nobody else is in any.
pub proof fn each_person_has_one_cell(table: Table, person: Person) {
  claim Table { ..table, with_totals: false }.cells().count(cell => cell.group.has(person))
    == Int(table.groups.ages().has(person.age) and table.columns.sexes.has(person.sex))

  spec bare = Table { ..table, with_totals: false }
  age_groups.each_age_has_one_row(table.groups, person.age)
  one_cell_in_each_row(bare, bare.row_ages(), person)
}

proof fn one_cell_in_each_row(table: Table, rows: [Ages], person: Person) {
  require not table.with_totals
  claim rows.flat_map(ages => table.cells_in(ages)).count(cell => cell.group.has(person))
    == if table.columns.sexes.has(person.sex) {
      rows.count(ages => ages.has(person.age))
    } else {
      0
    }

  last = rows.last() else return
  one_cell_in_each_row(table, rows[..rows.size - 1], person)
  prove table.cells_in(last).count(cell => cell.group.has(person))
    == Int(last.has(person.age) and table.columns.sexes.has(person.sex))
}

pub proof fn each_sex_has_one_column(columns: Columns, sex: Sex) {
  claim columns.each().count(sexes => sexes.has(sex)) == Int(columns.sexes.has(sex))
}

pub data RowHeading { text: Text, note: Text? = none }

pub fn Table.row_heading(self, row: Int) -> RowHeading {
  group = @groups.rows.get(row) else return RowHeading { text: "Total" }
  RowHeading { text: group.heading, note: group.note() }
}

pub fn Table.column_headings(self) -> List<Text> {
  each = @columns.each()
  @column_sexes().map(sexes => if each.has(sexes) { wording.sexes_label(sexes) } else { "Total" })
}

pub fn Columns.note(self) -> Text? {
  if self == :female_male { "Other sexes are left out of this table." } else { none }
}
