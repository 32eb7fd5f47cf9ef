// Tariff codes, and the current list of them. A code or a prefix is kept as its digits alone.
import unicode
import ./sheet

// The digits that each level of the tree adds.
pub const level_digits = 2

pub const heading_digits = 4

const max_digits = 16

// Reads a code such as 6109.10.00 or 6109 10 00.
pub fn read_code(row: sheet.Row) -> Text {
  written = row.cell("code")
  unspaced = unicode.split_where(written, c => unicode.category(c) is :space_separator).join("")
  digits = unspaced.replace(".", "")
  if digits.is_empty() or not digits.bytes.all(byte => byte.is_digit()) {
    fail row.mistake("\"{written}\" isn't a tariff code")
  }

  if digits.size > max_digits {
    fail row.mistake("\"{written}\" has more than {max_digits} digits")
  }

  if digits.size % level_digits != 0 {
    fail row.mistake("\"{written}\" has an odd number of digits. Did a spreadsheet drop a zero?")
  }

  // A spreadsheet saves 0901.90 as 901.9, whose digits still pair up, but in the wrong chapter.
  if unspaced.find('.') is some(dot) and dot % level_digits != 0 {
    fail row.mistake(
      "\"{written}\" has an odd number of digits before its dot. Did a spreadsheet drop a zero?"
    )
  }

  digits
}

// Says that a prefix is the code itself or a branch above it. "" is the root.
pub spec fn is_under(code: Str, prefix: Str) -> Bool {
  code.starts_with(prefix) and prefix.size % 2 == 0
}

// Says that a branch is its parent with two more digits.
pub spec fn is_child(branch: Str, above: Str) -> Bool {
  is_under(branch, above) and branch.size == above.size + 2
}

// Returns the branches that lead to a code, from its chapter down to the code itself.
pub fn prefixes(code: Str) -> List<Text> {
  claim result.size == code.size / level_digits
  claim every prefix in result { code.starts_with(prefix) }
  claim every depth, prefix in result { prefix.size == (depth + 1) * level_digits }

  var found = List<Text>()
  for size in level_digits..=code.size by level_digits { found.push(code[..size]) }
  found
}

pub fn parent(prefix: Str) -> Str {
  claim if prefix.size % 2 == 0 {
    every above: Text { is_child(prefix, above) == (above == result) }
  }

  prefix[..prefix.size - level_digits]
}

// Returns the heading that a branch is at or below. A chapter and the root have none.
pub fn heading(prefix: Str) -> Str? {
  claim every above: Text {
    (above.size == 4 and prefix.starts_with(above)) == (result == above)
  }

  if prefix.size < heading_digits { none } else { prefix[..heading_digits] }
}

// Writes a code as a tariff does, as in 6109.10.00.
pub fn dotted(code: Str) -> Text {
  var text = ""
  for at, digit in code.bytes {
    if at >= 4 and at % level_digits == 0 { text.push('.') }
    text.push_char(Char(digit))
  }

  text
}

pub type CodeList {
  // Each code that was supplied, with its title, which may be empty.
  titles: Map<Text, Text> = Map(),
  branches: Set<Text> = Set(),
  child_counts: Map<Text, Int> = Map(),
}
  claim every prefix: Text { @branches.has(prefix) == @has_branch(prefix) }
  claim every above: Text {
    (@child_counts.get(above) else 0) == @branches.count(branch => is_child(branch, above))
  }

pub spec fn CodeList.has_code_under(self, prefix: Str) -> Bool {
  any code, _ in @titles { code.starts_with(prefix) }
}

// What it means for a prefix to be current. `is_current` is the quick way to find out.
pub spec fn CodeList.has_branch(self, prefix: Str) -> Bool {
  prefix.size > 0 and prefix.size % 2 == 0 and @has_code_under(prefix)
}

pub spec fn CodeList.has_child(self, above: Str, child: Str) -> Bool {
  is_child(child, above) and @has_branch(child)
}

// Says that a branch is current, and that the list has none below it.
pub spec fn CodeList.ends_at(self, branch: Str) -> Bool {
  @has_branch(branch) and not any child: Text { @has_child(branch, child) }
}

pub fn CodeList.new() -> CodeList { CodeList {} }

// If a code is listed twice, its first title stays.
pub fn CodeList.add(edit self, code: Str, title: Str) {
  claim every other: Text {
    @titles.has(other) == (other == code or (old @titles).has(other))
  }

  _ = @titles.get_or_insert(code, title)
  spec before = @branches
  for at, prefix in prefixes(code) {
    invariant every other: Text {
      @branches.has(other)
        == (before.has(other) or (is_under(code, other) and 0 < other.size <= at * 2))
    }

    invariant every above: Text {
      (@child_counts.get(above) else 0) == @branches.count(branch => is_child(branch, above))
    }

    if @branches.add(prefix) { @child_counts.increment(parent(prefix)) }
  }
}

pub fn CodeList.is_current(self, prefix: Str) -> Bool {
  claim result == @has_branch(prefix)

  @branches.has(prefix)
}

// Returns how many current branches are directly below a prefix. "" is the root.
pub fn CodeList.child_count(self, prefix: Str) -> Int {
  claim result >= 0
  claim (result > 0) == any child: Text { @has_child(prefix, child) }
  claim every child: Text {
    if @has_child(prefix, child) {
      (result > 1) == any other: Text { other != child and @has_child(prefix, other) }
    }
  }

  @child_counts.get(prefix) else 0
}

// Returns the branch at which the list ends, on the way down to a code. There's none if the list
// goes another way, or goes on below the code.
pub fn CodeList.end_toward(self, code: Str) -> Text? {
  claim if result is some(listed) {
    code.starts_with(listed) and @ends_at(listed)
  } else {
    not any listed: Text { code.starts_with(listed) and @ends_at(listed) }
  }

  branches = prefixes(code)
  prove every listed: Text {
    if code.starts_with(listed) and @has_branch(listed) { branches[listed.size / 2 - 1] == listed }
  }

  branches.first_where(branch => @is_current(branch) and @child_count(branch) == 0)
}

pub fn CodeList.title(self, prefix: Str) -> Str { @titles.get(prefix) else "" }

// Reads a CSV file that has a `code` column, and may have a `title` column.
pub fn read_list(text: Str) -> CodeList {
  var list = CodeList.new()
  sheet.each_row(text, ["code"], ["title"], row => list.add(read_code(row), row.cell("title")))
  if list.titles.is_empty() {
    fail sheet.Mistake { line: 1, message: "the list has no codes" }
  }

  list
}
