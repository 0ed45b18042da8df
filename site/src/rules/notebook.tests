import ./worlds { Hoop, high, low }

fn after(route: [Opening]) -> Notebook {
  var notebook = Notebook()
  for opening in route { notebook.cross(opening) }
  notebook
}

test "stepping straight back shortens the trail, but still counts" {
  notebook = after([low(:gold), high(:ruby), high(:ruby)])
  expect notebook.trail == [low(:gold)]
  expect notebook.entries.map(it => it.world) == [:home, :jungle, :sunflowers]
  expect notebook.crossing_count == 3 and notebook.passages.size == 2
}

test "coming home by a new opening clears the trail, and shortens the last world's route" {
  outward = [low(:gold), low(:ruby), low(:gold)]
  expect after(outward).route_to(:autumn) == some([low(:gold), low(:ruby), low(:gold)])
  notebook = after(outward + [high(:ruby)])
  expect notebook.trail.is_empty()
  expect notebook.route_to(:autumn) == some([high(:ruby)])
}

test "a new world's route builds on the best one known, and not on a long trail" {
  notebook = after([low(:gold), low(:ruby), low(:azure), high(:ruby), low(:azure), high(:azure)])
  expect notebook.trail.size == 6
  expect notebook.route_to(:crystal) == some([low(:gold), high(:azure)])
}

test "the way between two worlds turns at the fork" {
  notebook = after([low(:gold), low(:ruby), low(:ruby), low(:azure)])
  expect notebook.way_to(:lanterns) == some([low(:azure), low(:ruby)])
  expect notebook.way_to(:moon) is none
}

test "following the hints and then the way back always finishes" (start: List<Opening>) {
  var notebook = after(start)
  while notebook.hint() is some(way) {
    for opening in way { notebook.cross(opening) }
  }

  for opening in notebook.way_back() { notebook.cross(opening) }
  expect notebook.entries.size == world_count and notebook.finished_in is not none
}

test "a saved notebook reads back, unless a route in it is false" {
  saved = json.encode(after([low(:gold)]))
  expect json.try_decode<Notebook>(saved) == after([low(:gold)])
  expect json.try_decode<Notebook>(saved.replace("jungle", "moon")) is none
}
