// A count of cities and their people, which every command's totals are made of.
pub data Tally { cities: Int = 0, people: Int = 0 }

pub fn Tally.add_city(edit self, population: u32) {
  @cities += 1
  @people += population
}
