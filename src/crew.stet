// The four flight computers.

pub const size = 4
pub const max_faulty = 1

pub type Id = Int where 0 <= it < size

const names: List<Text> = ["A", "B", "C", "D"]

pub fn name(id: Id) -> Text { names[id] }

pub fn named(text: Str) -> Id? { Id.of(try names.find_where(each => each == text)) }

expect name(2) == "C" and named("C") == 2 and named("E") is none
