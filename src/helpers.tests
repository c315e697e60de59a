// What the tests of several modules share.
import ./network { Chance }
import ./repair { Fetch }

// A drawn chance that a message is lost, in tenths. Each test says how much it can stand.
pub type Loss<most> = Int where 0 <= it <= most

pub fn drop_chance_of(loss: Int) -> Chance { F64(loss) / 10.0 }

// A drawn chance that a bit flips, in thousandths.
pub type Radiation<most> = Int where 0 <= it <= most

pub fn flip_chance_of(radiation: Int) -> Chance { F64(radiation) / 1000.0 }

pub fn from_peers(page_numbers: [Size]) -> List<Fetch> {
  page_numbers.map(page => Fetch { page, source: :peer })
}
