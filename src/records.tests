import random
import ./helpers { at, coast, notice, shook, usual }

const first = RevisionId { alert: "A", number: 1 }
const second = RevisionId { alert: "A", number: 2 }

fn sample() -> Records {
  var records = Records.new()
  records.add_city("México", 900)
  records.add_city("Puebla", 100)
  records.add_earthquake("E", coast(0s))
  records.add_revision(first, Estimate { issued: at(5s), source: coast(0s) })
  records.add_forecast(first, "México", 5)
  records
}

test "a city can't be listed twice, however it's typed" {
  var records = sample()
  expect records.add_city(each("México", " MÉXICO", "Me\u{301}xico"), 1) fails :repeated_city
}

test "repeated, unknown and impossible facts are refused, and change nothing" {
  var records = sample()
  expect records.add_earthquake("E", coast(0s)) fails :repeated_earthquake
  expect records.add_revision(first, Estimate {
    issued: at(6s),
    source: coast(0s),
  }) fails :repeated_revision

  expect records.add_forecast(first, "México", 6) fails :repeated_forecast
  expect records.add_forecast(first, "Lima", 6) fails :unknown_city
  expect records.add_forecast(second, "México", 6) fails :unknown_revision
  expect records.add_delivery(second, "México", at(9s)) fails :unknown_revision
  expect records.add_delivery(first, "Puebla", at(9s)) fails :unknown_forecast
  expect records.add_delivery(first, "México", at(4s)) fails :delivered_before_issued
  expect records.add_shaking("F", "México", shook(5)) fails :unknown_earthquake
  expect records.add_shaking("E", "Lima", shook(5)) fails :unknown_city
  expect records.add_shaking("E", "México", shook(5, -1s)) fails :shook_before_origin
  expect records == sample()
}

test "the earliest delivery counts" {
  var records = sample()
  for offset in [9s, 5s, 7s] { records.add_delivery(first, "méxico", at(offset)) }
  expect records.revisions[first].notices.values() == [notice(1, 5s, 5, 5s)]
}

test "several stations give the highest peak and the earliest onset" {
  var records = sample()
  for station in [shook(3), shook(5, 20s), shook(7, 25s), shook(4)] {
    records.add_shaking("E", "México", station)
  }

  expect records.earthquakes["E"].shaking(city_key("México"), usual) == shook(7, 20s)
}

// Returns every character that has one of Unicode's properties.
fn chars_with(property: Str) -> List<Text> {
  ranges = unicode.property_ranges(property) else panic("Unicode has this property")
  var found = List<Text>()
  for range in ranges.chunks(2) {
    for code in range[0]..=range[1] {
      found.push("{Char.of(u32(code)) else panic("no surrogate has this property")}")
    }
  }

  found
}

fn draw(edit rng: random.Rng, choices: [Text], least: Size) -> Text {
  List.filled_by(least + rng.below(3), _ => copy choices[rng.below(choices.size)]).join("")
}

// Returns the name with other white space between its words and at its ends, and with invisible
// characters anywhere, even among the spaces or before an accent.
fn respelled(name: Str, edit rng: random.Rng) -> Text {
  spaces = chars_with("White_Space")
  invisible = chars_with("Default_Ignorable_Code_Point")
  var spaced = draw(edit rng, spaces, 0), spelling = draw(edit rng, invisible, 0)
  for char in unicode.nfd(name).chars {
    spaced += if char == ' ' { draw(edit rng, spaces, 1) } else { "{char}" }
  }

  spaced += draw(edit rng, spaces, 0)
  for char in spaced.chars { spelling += "{char}{draw(edit rng, invisible, 0)}" }
  spelling
}

test "names are one city exactly when their words are the same" (seed: Int) {
  var rng = random.new(seed)
  names = ["San José", "SanJosé", "San Jose", "San-José", "Sa nJosé", "San José Sur", "San"]
  one = rng.below(names.size)
  listed = respelled(names[one], edit rng)
  for other, name in names {
    var records = Records.new()
    records.add_city(listed, 1)
    spelling = respelled(name, edit rng)
    if other == one {
      expect records.add_city(spelling, 2) fails :repeated_city
      expect records.cities[records.find_city(spelling)] == City { name: listed, population: 1 }
    } else {
      expect records.find_city(spelling) fails :unknown_city
      records.add_city(spelling, 2)
    }
  }
}

test "no one space or invisible character makes another city" {
  plain = city_key("San José")
  for space in chars_with("White_Space") {
    expect city_key("{space}San{space}{space}José{space}") == plain
  }

  for mark in chars_with("Default_Ignorable_Code_Point") {
    expect city_key("{mark} S{mark}an {mark} Jose{mark}\u{301} {mark}") == plain
  }
}

test "a name with nothing to see is never listed" (seed: Int) {
  var rng = random.new(seed), records = sample()
  expect records.add_city(respelled("", edit rng), 1) fails :blank_city
  expect records == sample()
}

test "a name is blank just when its key is empty" {
  for code in 0..=0x10ffff {
    char = Char.of(u32(code)) else continue
    expect is_blank_city("{char}") == (city_key("{char}") == CityKey(""))
  }
}
