import test_tabs { BrowserTab, css, wait }
import ./art/color { Color }
import ./art/curios
import ./art/drawing { Drawing, Point, fills, polygons_of }
import ./art/plantings { Species }
import ./rules/notebook { Notebook }
import ./saves { store }
import ./visitor { arrive_in_a_hurry, cross, satchel }

with test_tabs

data Shape { polygons: List<List<Point>>, color: Color }

fn shapes_of(species: Species) -> List<Shape> {
  var sketch = Drawing(0)
  species.draw(edit sketch)
  sketch.layers.map(it => Shape {
    polygons: polygons_of(it.outline) else panic("an odd shape"),
    color: species.inks[Int(it.ink)],
  })
}

// Whether a line's drawing is this one, by a plain painter that leaves out the edges of things.
fn shows(tab: BrowserTab, line: Str, keepsake: Keepsake, is_returned: Bool = false) -> Bool {
  glory = if is_returned { shapes_of(plantings.species_of(:home, :glory)) } else { [] }
  shapes = glory + shapes_of(curios.species_of(keepsake))
  (foot, height) = if is_returned { (0.88, 0.65) } else { (0.95, 0.9) }
  canvas = css("#{line} canvas")
  size = tab.bounding_box(canvas).width
  var counts = Map<Color?, Int>()
  for cell in 0..44 * 44 {
    (across, down) = ((F64(cell % 44) + 0.5) / 44.0, (F64(cell / 44) + 0.5) / 44.0)
    (x, y) = ((across - 0.5) * 100.0 / height, (foot - down) * 100.0 / height)
    top = top_shape(shapes, (x, y))
    color = top.map(at => shapes[at].color)
    edit count = counts.get_or_insert(color, 0)
    if count >= 4 or (color is none and cell % 401 != 20) { continue }
    around = List.filled_by(8, i => drawing.toward((x, y), F64(i) * 0.785, 3.0))
    if around.any(it => top_shape(shapes, it) != top) { continue }

    count += 1
    shown = tab.color_at(canvas, across * size, down * size)
    if color is some(it) {
      levels = [(shown.r, 16), (shown.g, 8), (shown.b, 0), (shown.a - 255, 24)]
      if levels.any(((level, shift)) => (level - ((Int(it) >> shift) & 0xff)).abs() > 3) {
        return false
      }
    } else if shown.a > 0 {
      return false
    }
  }

  counts.any((color, count) => color is not none and count > 0)
}

fn top_shape(shapes: [Shape], point: Point) -> Int? {
  shapes.find_last_where(it => fills(it.polygons, point))
}

fn has_drawing(tab: BrowserTab, line: Str) -> Bool { tab.count(css("#{line} canvas")) > 0 }

test "the drawings follow the words, through a taking, a crossing, a return and a taking back" {
  set_time_limit(120s)
  tab = arrive_in_a_hurry()
  expect satchel(tab)[2..] == ["The sled lies here.", "Your hands are empty."]
  expect shows(tab, "lying", :sled) and not has_drawing(tab, "held")
  expect Keepsake.all.filter(it => shows(tab, "lying", it)) == [:sled]
  expect not shows(tab, "lying", :sled, is_returned: true)

  tab.click("Take the sled")
  expect not has_drawing(tab, "lying") and shows(tab, "held", :sled)
  cross(tab, ["low Ruby"])
  expect shows(tab, "lying", :anchor) and shows(tab, "held", :sled)
  tab.click("Swap the sled for the anchor")
  expect satchel(tab)[2] == "The sled is back here."
  expect shows(tab, "lying", :sled, is_returned: true) and shows(tab, "held", :anchor)
  cross(tab, ["low Ruby"])
  expect not has_drawing(tab, "lying") and shows(tab, "held", :anchor)
  tab.click("Take it back")
  expect shows(tab, "lying", :sled, is_returned: true) and shows(tab, "held", :anchor)
}

test "each keepsake is drawn lying, held and returned, and its words don't move the buttons" {
  set_time_limit(240s)
  tab = arrive_in_a_hurry()
  top = tab.bounding_box(css("#swap")).y
  var book = Notebook()
  for _ in 0..=16 {
    for is_after_swap in [false, true] {
      if is_after_swap { _ = book.swap() }
      store(tab, book)
      wait(250ms)
      for (line, words) in [("lying", satchel(tab)[2]), ("held", satchel(tab)[3])] {
        if Keepsake.all.first_where(it => words.contains("he {it.name}")) is some(named) {
          expect shows(tab, line, named, is_returned: words.contains("back here"))
        } else {
          expect not has_drawing(tab, line)
        }
      }

      expect tab.bounding_box(css("#swap")).y == top
    }

    for opening in book.here().route_to(book.muddle.held?.garden else :home) { book.cross(opening) }
  }

  expect satchel(tab)[0] == "16 of 16 returned"
}
