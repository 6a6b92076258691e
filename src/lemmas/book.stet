// Why a line that's renamed is read as the same entry, under the new name.
part of book

spec fn unmarked(line: [u8], number: Int) -> [u8] {
  if number == 1 and line.starts_with([0xef, 0xbb, 0xbf]) { line[3..] } else { line }
}

spec fn spaced(text: [u8]) -> [u8] { text.replace(non_breaking_space.bytes, [' ']) }

spec fn is_indent(text: [u8]) -> Bool {
  every byte in spaced(text) { byte.is_space() }
}

// Tidying leaves these bytes alone.
spec fn is_solid(text: [u8]) -> Bool {
  every byte in text { ' ' < byte < 128 }
}

// The first character has this many bytes, as far as spacing goes.
spec fn first_size(text: [u8]) -> Int {
  if text.starts_with([0xc2, 0xa0]) { 2 } else { 1 }
}

// First, what tidying does to a line that has an indent, a name and a comma.

proof fn spacing_steps(text: [u8]) {
  require text.size > 0
  claim spaced(text)
    == [if first_size(text) == 2 { u8(' ') } else { text[0] }] + spaced(text[first_size(text)..])
}

proof fn spacing_joins(a: [u8], b: [u8]) {
  require b.is_empty() or b[0] < 128
  decreases a.size
  claim spaced(a + b) == spaced(a) + spaced(b)

  if a.size > 0 {
    spacing_steps(a + b)
    spacing_joins(a[first_size(a)..], b)
  }
}

proof fn spacing_keeps_a_word(text: [u8], word: [u8]) {
  require is_solid(word), text.starts_with(word) or spaced(text).starts_with(word)
  decreases word.size
  claim text.starts_with(word) and spaced(text) == word + spaced(text[word.size..])

  if word.size > 0 {
    spacing_steps(text)
    spacing_keeps_a_word(text[1..], word[1..])
  }
}

proof fn trimming_a_line(indent: [u8], name: [u8], rest: [u8]) {
  require every byte in indent { byte.is_space() }
  require is_solid(name), rest.first() == ','
  claim (indent + name + rest).trim() == name + rest.trim()
  claim rest.trim().first() == ','
}

proof fn tidying_a_line(indent: [u8], name: [u8], rest: [u8]) {
  require is_indent(indent), is_solid(name), name.size > 0, rest.first() == ','
  claim spaced(indent + name + rest).trim() == name + spaced(rest).trim()
  claim spaced(rest).trim().first() == ','

  spacing_joins(indent, name + rest)
  spacing_keeps_a_word(name + rest, name)
  trimming_a_line(spaced(indent), name, spaced(rest))
}

// Next, where an entry's name is in the line as it's written.

spec fn indent_size(text: [u8]) -> Int {
  decreases text.size
  claim 0 <= result <= text.size

  if text.size > 0 and (text[0].is_space() or first_size(text) == 2) {
    first_size(text) + indent_size(text[first_size(text)..])
  } else {
    0
  }
}

proof fn where_an_indent_ends(text: [u8]) {
  decreases text.size

  spec size = indent_size(text)
  claim is_indent(text[..size]) and not text[..size].has(',')
  claim spaced(text) == spaced(text[..size]) + spaced(text[size..])
  claim size == text.size or not spaced(text[size..])[0].is_space()

  if text.size > 0 { spacing_steps(text) }
  if size > 0 { where_an_indent_ends(text[first_size(text)..]) }
}

proof fn trimming_an_indent(indent: [u8], rest: [u8]) {
  require every byte in indent { byte.is_space() }
  require rest.is_empty() or not rest[0].is_space()
  claim rest.starts_with((indent + rest).trim())
}

proof fn a_word_follows_the_indent(text: [u8], word: [u8]) {
  require is_solid(word), spaced(text).trim().starts_with(word)

  spec size = indent_size(text)
  claim text[size..].starts_with(word)

  where_an_indent_ends(text)
  trimming_an_indent(spaced(text[..size]), spaced(text[size..]))
  spacing_keeps_a_word(text[size..], word)
}

proof fn an_entry_starts_with_its_name(line: [u8], player: Player) {
  require parse_entry(line)?.player == player
  claim line.size > player.name.size
    and line[player.name.size] == ','
    and score.spells(line[..player.name.size], player)
}

proof fn the_name_ends_at_the_comma(raw: [u8], number: Int, player: Player) {
  require parse_entry(tidied(raw, number))?.player == player

  spec text = unmarked(raw, number)
  spec start = raw.size - text.size + indent_size(text)
  spec end = start + player.name.size
  claim end == raw.find_or_end(',') and end < raw.size
  claim score.spells(raw[start..end], player)

  spec line = tidied(raw, number)
  an_entry_starts_with_its_name(line, player)
  where_an_indent_ends(text)
  a_word_follows_the_indent(text, line[..player.name.size + 1])
  skip_to_is(raw, 0, ',', end)
}

// So swapping that name changes nothing else in the entry.

proof fn tidying_a_renamed_line(raw: [u8], written: [u8], number: Int, from: Player, to: Player) {
  require parse_entry(tidied(raw, number))?.player == from, swaps_name(raw, written, from, to)
  claim tidied(written, number) == to.name.bytes + tidied(raw, number)[from.name.size..]

  the_name_ends_at_the_comma(raw, number, from)
  spec text = unmarked(raw, number)
  spec indent = text[..indent_size(text)]
  spec name = text[indent.size..indent.size + from.name.size]
  spec rest = text[indent.size + name.size..]
  where_an_indent_ends(text)
  prove text == indent + name + rest
  prove unmarked(written, number) == indent + to.name.bytes + rest
  tidying_a_line(indent, name, rest)
  tidying_a_line(indent, to.name.bytes, rest)
}

proof fn any_name_will_do(
  name: [u8],
  rest: [u8],
  entry: Entry,
  to: Player,
  line: [u8],
  other: [u8],
) {
  require line == name + [','] + rest, other == to.name.bytes + [','] + rest, not name.has(',')
  require parse_entry(line) == entry
  claim parse_entry(other) == Entry { ..entry, player: to }

  parts_join(to.name.bytes, ',', rest)
}

proof fn a_renamed_line_reads_back(
  raw: [u8],
  written: [u8],
  number: Int,
  entry: Entry,
  to: Player,
) {
  require parse_entry(tidied(raw, number)) == entry, swaps_name(raw, written, entry.player, to)
  claim parse_entry(tidied(written, number)) == Entry { ..entry, player: to }

  spec line = tidied(raw, number)
  spec size = entry.player.name.size
  an_entry_starts_with_its_name(line, entry.player)
  tidying_a_renamed_line(raw, written, number, entry.player, to)
  any_name_will_do(line[..size], line[size + 1..], entry, to, line, tidied(written, number))
}

// Last, the whole book.

proof fn joined_lines_split_back(lines: [[u8]]) {
  require lines.size > 0, every line in lines { not line.has('\n') }
  decreases lines.size
  claim lines.join("\n").parts('\n') == lines

  if lines.size > 1 { joined_lines_split_back(lines[..lines.size - 1]) }
}

proof fn lines_have_no_break(text: [u8]) {
  decreases text.size
  claim every line in text.parts('\n') { not line.has('\n') }

  if text.has('\n') { lines_have_no_break(text[text.find_or_end('\n') + 1..]) }
}

proof fn renamed_lines_read_back(before: [[u8]], after: [[u8]], from: Player, to: Player) {
  require changes_only_names(before, after, from, to)
  claim every at in 0..before.size {
    if parse_entry(tidied(before[at], at + 1)) is some(entry) and entry.player == from {
      parse_entry(tidied(after[at], at + 1)) == Entry { ..entry, player: to }
    }
  } by {
    if parse_entry(tidied(before[at], at + 1)) is some(entry) and entry.player == from {
      a_renamed_line_reads_back(before[at], after[at], at + 1, entry, to)
    }
  }
}

proof fn an_entry_is_no_heading(raw: [u8], number: Int, player: Player) {
  require parse_entry(tidied(raw, number))?.player == player
  claim not tidied(raw, number).is_empty() and tidied(raw, number) != heading.bytes

  an_entry_starts_with_its_name(tidied(raw, number), player)
}

proof fn the_heading_stays_first(before: [[u8]], after: [[u8]], from: Player, to: Player) {
  require changes_only_names(before, after, from, to), has_heading_first(before)
  claim has_heading_first(after)

  prove every at in 0..before.size {
    before[at] == after[at]
      or not (tidied(after[at], at + 1).is_empty()
        or tidied(before[at], at + 1).is_empty()
        or tidied(before[at], at + 1) == heading.bytes)
  } by {
    if before[at] != after[at] {
      an_entry_is_no_heading(before[at], at + 1, from)
      tidying_a_renamed_line(before[at], after[at], at + 1, from, to)
    }
  }

  prove every at in 0..before.size {
    if are_blank(after[..at]) { are_blank(before[..at]) }
  }
}
