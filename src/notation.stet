// What the words of a design mean. This is only for claims, about the code that reads a design and
// the code that adds to one.
import ./grid { Line }
import ./pattern { Direction }

// A comment runs from # to the end of the line.
pub spec fn words_in(line: [u8]) -> List<List<u8>> { line.cut('#').0.word_list() }

// It has no white space, and starts no comment.
pub spec fn is_word(text: [u8]) -> Bool {
  text.size > 0 and every byte in text { byte > ' ' and byte != '#' }
}

// How many half squares a word such as 2 or -1.5 stands for.
pub spec fn halves_in(word: [u8]) -> Int? {
  if not word.ends_with(".5") { return 2 * (try parsed_int(word)) }
  2 * (try parsed_int(word[..word.size - 2])) + if word.starts_with("-") { -1 } else { 1 }
}

pub spec fn point_in(word: [u8]) -> (Int, Int)? {
  (x, y) = word.cut(',')
  (try halves_in(x), try halves_in(try y))
}

spec fn point_on(line: Line, position: Int) -> (Int, Int) {
  match line.axis {
    :horizontal => (position, line.offset)
    :falling => (line.offset + position, position)
    :vertical => (line.offset, position)
    :rising => (line.offset - position, position)
  }
}

pub spec fn spells_mark(word: [u8], direction: Direction?) -> Bool {
  match direction {
    some(:mountain) => word == "M" or word == "m"
    some(:valley) => word == "V" or word == "v"
    none => word == "?"
  }
}

// The words are this direction's mark, and then the stretch's two ends in either order.
pub spec fn spells_crease(
  words: [List<u8>],
  direction: Direction?,
  line: Line,
  start: Int,
  end: Int,
) -> Bool {
  [mark, first, second] = words else return false
  (a, b) = (point_on(line, start), point_on(line, end))
  spells_mark(mark, direction)
    and ((point_in(first) == a and point_in(second) == b)
      or (point_in(first) == b and point_in(second) == a))
}

pub proof fn words_read_back(a: [u8], b: [u8], c: [u8]) {
  require is_word(a), is_word(b), is_word(c)
  claim words_in(a + " " + b + " " + c) == [a, b, c]
}

pub proof fn comment_adds_no_word(line: [u8], comment: [u8]) {
  claim words_in(line + " #" + comment) == words_in(line)
}

pub proof fn line_reads_back(before: [u8], line: [u8]) {
  require before.size == 0 or before.ends_with("\n"), every byte in line { byte >= ' ' }
  claim (before + line + "\n").line_list() == before.line_list() + [line]
}

pub proof fn lines_join(before: [u8], after: [u8]) {
  require before.size == 0 or before.ends_with("\n")
  claim (before + after).line_list() == before.line_list() + after.line_list()
}
