// A scene file. It's kept as its own bytes and the places of its addresses, and is never printed
// from a parsed form, so that whatever the reader doesn't understand comes through unchanged.
import system
import unicode
import ./addresses { Ip }
import ./stamps { Stamp }

// `name` is from `exact_name`.
// `saved` is none unless the scene has exactly one `saved` line, with a valid date.
pub data Scene { name: Text, saved: Stamp? = none }

// A `bulb` line. Its address is the file's bytes from `start` to `end`.
pub data Entry {
  scene: Size,
  line_number: Int,
  start: Size,
  end: Size,
  ip: Ip?,             // This is none if those bytes aren't an IPv4 address.
  settings: List<u8>,  // The rest of the line.
} where start <= end

pub type SceneFile {
  pub readonly source: List<u8>,
  pub readonly scenes: List<Scene>,
  pub readonly entries: List<Entry>,
}
  claim are_in_order(@entries, @source.size)
  claim every entry in @entries { entry.scene < @scenes.size }
  claim every entry in @entries { is_bulb_word(@source, entry.start, entry.end) }
  claim every entry in @entries { spells_address(@source, entry) }

spec fn are_in_order(entries: [Entry], limit: Int) -> Bool {
  (every entry in entries { entry.end <= limit })
    and every at in 1..entries.size { entries[at - 1].end <= entries[at].start }
}

// If the entry has an address, its bytes are that address and nothing more.
spec fn spells_address(source: [u8], entry: Entry) -> Bool {
  entry.end <= source.size
    and if entry.ip is some(ip) { source[entry.start..entry.end] == "{ip}".bytes }
}

// These bytes are the whole of the first word after "bulb =", on a line that begins with that.
spec fn is_bulb_word(source: [u8], start: Int, end: Int) -> Bool {
  is_whole_word(source, start, end) and any line_start in 0..start {
    begins_line(source, line_start) and is_bulb_key(source[line_start..start])
  }
}

spec fn ends_word(byte: u8) -> Bool { byte is ' ' | '\t' | ',' | '#' | ';' | '\r' | '\n' }

spec fn is_whole_word(source: [u8], start: Int, end: Int) -> Bool {
  0 <= start <= end <= source.size
    and (every at in start..end { not ends_word(source[at]) })
    and (end == source.size or ends_word(source[end]))
    and (start == source.size or source[start] is not (' ' | '\t'))
}

spec fn begins_line(source: [u8], at: Int) -> Bool {
  at == 0 or (0 < at <= source.size and source[at - 1] is '\r' | '\n')
}

// Spaces and invisible marks, and no other ASCII than blanks. Invalid UTF-8 reads as U+FFFD, which
// is neither. This mustn't call is_unseen, since it's what holds that function to the rule.
spec fn is_padding(bytes: [u8]) -> Bool {
  text = bytes.utf8_lossy()
  (every byte in bytes { byte.is_space() or byte >= 0x80 })
    and text.size <= Size.max_items()
    and every c in text.chars { c.is_space() or unicode.is_default_ignorable(c) }
}

spec fn spells_bulb(key: [u8]) -> Bool {
  any start in 0..key.size - 3 {
    is_padding(key[..start])
      and key[start..start + 4].equals_no_case_ascii("bulb")
      and is_padding(key[start + 4..])
  }
}

spec fn is_bulb_key(text: [u8]) -> Bool {
  (every byte in text { byte is not ('\r' | '\n') }) and any equals in 0..text.size {
    spells_bulb(text[..equals])
      and text[equals] == '='
      and every at in equals + 1..text.size { text[at] is ' ' | '\t' }
  }
}

const blanks = ascii_set(" \t")
const line_ends = ascii_set("\r\n")
const comment_starts = ascii_set("#;")
const address_ends = ascii_set(" \t,#;")
const word_separators = ascii_set(" \t,")
const value_ends = ascii_set("#;\r\n")

// Copied text has no-break spaces, and files that were joined have byte order marks inside.
fn is_unseen(bytes: [u8]) -> Bool {
  bytes.utf8_lossy().chars.all(c => c.is_space() or unicode.is_default_ignorable(c))
}

fn is_ascii_mark(byte: u8) -> Bool { byte < 0x80 and not byte.is_space() }

// Drops what can't be seen from around something that begins and ends in ASCII.
fn trim_unseen(bytes: [u8]) -> [u8] {
  first = bytes.find_where(is_ascii_mark) else return bytes
  last = bytes.find_last_where(is_ascii_mark) else first
  start = if is_unseen(bytes[..first]) { first } else { 0 }
  end = if is_unseen(bytes[last + 1..]) { last + 1 } else { bytes.size }
  bytes[start..end]
}

// Different bytes give different text, in any encoding. Those that aren't UTF-8 are escaped, and so
// are those of U+FFFD, which older ledgers have in place of any of them.
fn exact_name(bytes: [u8]) -> Text {
  system.decode_file_name(bytes).replace("\u{fffd}", "\u{10feef}\u{10febf}\u{10febd}")
}

// Returns a scene's name with U+FFFD for whatever wasn't UTF-8. A name from an older ledger, which
// may not be an exact one, is already as it's shown.
pub fn shown_name(name: Str) -> Text {
  bytes = system.encode_file_name(name) else return name
  bytes.utf8_lossy()
}

// Takes what follows a heading's "[". Both the name and a comment after it may have brackets.
fn scene_name(heading: [u8]) -> Text {
  for at, byte in heading {
    if byte == ']' and trim_unseen(heading[at + 1..]) is ['#' | ';', ..] {
      return exact_name(heading[..at].trim())
    }
  }

  exact_name(heading.cut_last(']').0.trim())
}

type Line = heading(Text) | saved(Stamp?) | bulb(start: Size, end: Size) | other

fn parse_line(line: [u8]) -> Line {
  proved require every byte in line { byte is not ('\r' | '\n') }
  claim if result is :bulb(start, end) { start <= end <= line.size }
  claim if result is :bulb(start, end) {
    is_bulb_key(line[..start]) and is_whole_word(line, start, end)
  }

  if trim_unseen(line).strip_prefix("[") is some(heading) { return :heading(scene_name(heading)) }

  equals = line.find('=') else return :other
  (key, value) = (trim_unseen(line[..equals]), line[equals + 1..])
  if key.equals_no_case_ascii("saved") {
    return :saved(Stamp.parse(trim_unseen(value[..value.find_in(comment_starts) else value.size])))
  }

  if not key.equals_no_case_ascii("bulb") { return :other }
  start = line.skip(equals + 1, blanks)
  rest = line[start..]
  :bulb(start, start + (rest.find_in(address_ends) else rest.size))
}

// Lines before the first heading make up a scene with no name.
pub fn SceneFile.parse(source: [u8]) -> SceneFile {
  claim result.source == source

  var scenes: List<Scene> = [Scene { name: "" }], entries = List<Entry>()
  var at = 0, line_number = 1, has_saved_line = false
  while at < source.size {
    invariant at >= source.size or begins_line(source, at)

    rest = source[at..]
    line = rest[..rest.find_in(line_ends) else rest.size]
    match parse_line(line) {
      :heading(name) => {
        scenes.push(Scene { name })
        has_saved_line = false
      }
      :saved(stamp) => {
        scenes[scenes.size - 1].saved = if has_saved_line { none } else { stamp }
        has_saved_line = true
      }
      :bulb(start, end) => entries.push(Entry {
        scene: scenes.size - 1,
        line_number,
        start: at + start,
        end: at + end,
        ip: Ip.parse(line[start..end]),
        settings: line[end..].trim(),
      })
      :other => {}
    }

    at += line.size + if rest[line.size..].starts_with("\r\n") { 2 } else { 1 }
    line_number += 1
  }

  SceneFile { source, scenes, entries }
}

// Whether the entry in this position is the first of its scene.
pub spec fn SceneFile.begins_scene(self, at: Int) -> Bool {
  0 <= at < @entries.size and (at == 0 or @entries[at - 1].scene != @entries[at].scene)
}

// Returns the position after the last entry of this entry's scene.
pub fn SceneFile.scene_end(self, start: Int) -> Size {
  require 0 <= start < @entries.size
  claim start < result <= @entries.size
  claim every at in start..result { @entries[at].scene == @entries[start].scene }
  claim result == @entries.size or @begins_scene(result)

  rest = @entries[start..]
  start + (rest.find_where(entry => entry.scene != rest[0].scene) else rest.size)
}

// Returns the position of each scene's first entry. A scene that has no entry is left out.
pub fn SceneFile.scene_starts(self) -> List<Size> {
  claim every start in 0..@entries.size { result.has(start) == @begins_scene(start) }

  // Each scene ends where the next begins.
  claim (result.first() else @entries.size) == 0
  claim every at, start in result {
    @begins_scene(start) and @scene_end(start) == (result.get(at + 1) else @entries.size)
  }

  var starts = List<Size>(), next: Size = 0
  while next < @entries.size {
    invariant next == @entries.size or @begins_scene(next)
    invariant every at, start in starts {
      @begins_scene(start) and start < next and @scene_end(start) == (starts.get(at + 1) else next)
    }

    starts.push(next)
    next = @scene_end(next)
  }

  starts
}

// Returns what the file has where the entry's address should be.
pub fn SceneFile.word(self, entry: Entry) -> [u8] { @source[entry.start..entry.end] }

// Whether the entry's line has several addresses before any comment. Only its first word is ever
// corrected, so such a line could end up with one bulb twice.
pub fn SceneFile.is_crowded(self, entry: Entry) -> Bool {
  rest = @source[entry.start..]
  value = rest[..rest.find_in(value_ends) else rest.size]

  // A call to glibc is slow, so it's only asked about a word that has a dot.
  value.split_in(word_separators).count(word => word.has('.') and Ip.parse(word) is not none) > 1
}

spec fn SceneFile.end_of_first(self, count: Int) -> Int {
  if 0 < count <= @entries.size { @entries[count - 1].end } else { 0 }
}

// The file as far as the end of its first `count` addresses, with those replaced where there's a
// new word. Every other byte comes from the source.
spec fn SceneFile.spliced(self, words: [Text?], count: Int) -> [u8] {
  if not (0 < count <= min(@entries.size, words.size)) { return [] }
  entry = @entries[count - 1]
  @spliced(words, count - 1)
    + @source[@end_of_first(count - 1)..entry.start]
    + if words[count - 1] is some(word) { word.bytes } else { @source[entry.start..entry.end] }
}

// The output is the whole file, with its addresses replaced where there's a new word.
pub spec fn SceneFile.is_spliced(self, words: [Text?], output: [u8]) -> Bool {
  output == @spliced(words, words.size) + @source[@end_of_first(words.size)..]
}

// Returns the file with each entry's address replaced by its word, if it has one. It reads only
// the source, so one replacement can't be caught by another, as it would be in a swap.
pub fn SceneFile.rewritten(self, words: [Text?]) -> List<u8> {
  require words.size == @entries.size
  proved require every at, entry in @entries { entry.ip is not none or words[at] is none }
  claim @is_spliced(words, result)
  claim if words.all(word => word is none) { result == @source }

  var output = List<u8>(), copied: Size = 0
  for at, entry in @entries {
    invariant copied == @end_of_first(at) and output == @spliced(words, at)

    output.extend(@source[copied..entry.start])
    if words[at] is some(word) { output.extend(word) } else { output.extend(@word(entry)) }
    copied = entry.end
  }

  output.extend(@source[copied..])
  output
}
