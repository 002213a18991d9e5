import ./people { Group }

// Each inner list is a band, and has the number of squares that each of its boxes needs.
fn needs(bands: [List<Squares>]) -> List<Need> {
  var all = List<Need>()
  for from, squares in bands {
    box = TallyBox {
      name: "A1",
      activity: 1,
      group: Group { ages: Ages { from, until: from + 1 } },
    }

    all.append(squares.map(count => Need { box, expected: 0, squares: count, least_columns: 3 }))
  }

  all
}

fn banded(bands: [List<Squares>]) -> List<(Int, List<Int>)> {
  lay_out(needs(bands)).map(strip => (Int(strip.lines), strip.slots.map(slot => slot.columns)))
}

// Here each box is a band of its own.
fn shape(squares: [Squares]) -> List<(Int, List<Int>)> { banded(squares.map(count => [count])) }

test "a busier box is wider" {
  expect shape([2, 8]) == [(1, [4, 16])]
  expect shape([1, 30]) == [(2, [3, 17])]
}

test "a row is broken where that saves paper" {
  expect shape([1, 1, 1, 1, 1, 60]) == [(1, [4, 4, 4, 4, 4]), (3, [20])]
  expect shape([1, 1, 1, 1, 1, 6]) == [(2, [3, 3, 3, 3, 3, 5])]
}

test "a row that has to break doesn't leave one box by itself" {
  expect shape([1; 8]) == [(1, [5, 5, 5, 5]), (1, [5, 5, 5, 5])]
}

test "the largest boxes get a strip each" { expect shape([400, 400]) == [(20, [20]), (20, [20])] }

test "every strip fills the page's width" (squares: List<Squares>) {
  expect shape(squares).all(((_, columns)) => columns.sum() == page_columns)
}

test "a band stays whole, though parting it would be lower or more even" {
  expect banded([[1, 1, 1], [1, 1, 1], [1, 1]]) == [(1, [7, 7, 6]), (1, [4, 4, 4, 4, 4])]
  expect banded([[1, 1, 1], [1, 1, 60]]) == [(1, [7, 7, 6]), (5, [3, 3, 14])]
}

test "any strip can be as high as a page allows" {
  expect banded([[400, 1]]) == [(24, [17, 3])]
  expect banded([[378, 1, 1]]) == [(27, [14, 3, 3])]
  expect banded([[200], [201]]) == [(21, [10, 10])]
  expect banded([[270], [270]]) == [(27, [10, 10])]
  expect banded([[270], [271]]) == [(14, [20]), (14, [20])]
}

test "a band that's too large for any strip is parted just once, and the others not at all" {
  expect banded([[379, 1, 1]]) == [(19, [20]), (1, [10, 10])]
  expect banded([[1, 400, 1]]) == [(24, [3, 17]), (1, [20])]
  expect banded([[1, 1, 1], [400, 1, 1], [1, 1, 1], [1, 1, 1]])
    == [(1, [7, 7, 6]), (20, [20]), (1, [4, 4, 4, 4, 4]), (1, [7, 7, 6])]
}

type Few = Int where 1 <= it <= 20
type LabelWidth = Int where 3 <= it <= 5
data Sample { squares: Few, is_busy: Bool, width: LabelWidth }
type Band = List<Sample> where 1 <= it.size <= 3
type Bands = List<Band> where 1 <= it.size <= 4

// The height of a strip of these boxes, or none if no page could hold one.
fn plain_height(boxes: [Need]) -> Int? {
  for lines in 1..=(240 - 10 - 14) / 8 {
    if boxes.sum(it => max(Int(it.least_columns), it.squares.ceil_div(lines))) <= 20 {
      return 14 + 8 * lines
    }
  }

  none
}

// What it costs to end a strip before each of these boxes.
fn plain_cost(boxes: [Need], ends: [Int]) -> (Int, Int, Int)? {
  var start = 0, parted = 0, height = 0, unevenness = 0
  for end in ends {
    if end < boxes.size and boxes[end - 1].box.group.ages == boxes[end].box.group.ages {
      parted += 1
    }

    height += try plain_height(boxes[start..end])
    unevenness += (end - start) * (end - start)
    start = end
  }

  (parted, height, unevenness)
}

test "no other way to break a row parts fewer bands, or else is lower, or else more even" (
  bands: Bands,
) {
  var boxes = needs(bands.map(band => band.map(it => it.squares * if it.is_busy { 20 } else { 1 })))
  for at, sample in bands.flatten() { boxes[at].least_columns = sample.width }

  laid_out = lay_out(boxes)
  ours = List.filled_by(laid_out.size, at => laid_out[..at + 1].sum(strip => Int(strip.slots.size)))
  places = List.filled_by(boxes.size, at => at + 1)
  every_way = List.filled_by(
    1 << (boxes.size - 1),
    breaks => places.filter(end => end == boxes.size or (breaks >> (end - 1)) % 2 == 1),
  )
  least = every_way.filter_map(ends => plain_cost(boxes, ends)).min() else panic("none fits")
  expect plain_cost(boxes, ours) == least
  expect laid_out.sum(strip => strip.height()) == least.1
}
