// Reads back the parts of a printed report.

pub fn total(shown: Str, label: Str) -> Int {
  line = shown.lines().first_where(each => each.starts_with("  {label}  ")) else panic("no {label}")
  line.trim().trim_prefix(label).trim().to_int() else panic("a total is a number")
}

// The words of each restart's row.
pub fn rows_of(shown: Str) -> List<List<Str>> {
  shown.lines().map(line => line.words().list()).filter(words => {
    words.size >= 6 and words[0].trim_suffix("+").size == 1 and words[1].to_int() is not none
  })
}

// The extra restarts that are named as never begun.
pub fn never_begun(shown: Str) -> List<Str> {
  names = shown.cut_text("\n  Extra restarts that never began: ").1 else return []
  names.cut_text("\n\nExcess faults\n").0.split_text(", ").list()
}
