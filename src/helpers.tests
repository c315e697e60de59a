import ./repair { Fetch }

pub fn from_peers(page_numbers: [Size]) -> List<Fetch> {
  page_numbers.map(page => Fetch { page, source: :peer })
}
