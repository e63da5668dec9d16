// The order of writing that mixes directions, by Unicode's bidirectional algorithm (UAX 9), whose
// rules the comments name. It gives each character a level: an even one runs from left to right, an
// odd one from right to left, and a higher one is nested in a lower.
//
// A viewer runs the same algorithm, but takes each line of an SVG for a paragraph of its own.
import ./bidi_class { Class, Direction, class_of, closer_of }

// These limits are the algorithm's.
const deepest_level = 125
const most_open_brackets = 63

// Text runs the way that its first letter or direction mark does, as on a web page.
pub fn direction_of(text: Str) -> Direction {
  text.char_list().filter_map(c => letter_direction(class_of(c))).first() else :ltr
}

// Returns what to give a viewer for each line, so that it reads as it does in the whole text. The
// lines have to be all of the text, in order, but for the spaces that it's broken at.
pub fn in_order(text: Str, lines: [Text]) -> List<Text> {
  direction = direction_of(text)
  levels = levels_of(text, direction)
  letters = text.char_list()
  var ordered = List<Text>(), start = 0
  for line in lines {
    end = start + line.char_count()
    is_right_alone = levels_of(line, direction)[..] == levels[start..end]
    ordered.push(if is_right_alone { line } else { forced(line, levels[start..end]) })
    start = if letters.get(end) == ' ' { end + 1 } else { end }
  }

  ordered
}

// Spells out the levels with invisible overrides, in place of the line's own direction codes.
fn forced(line: Str, levels: [Int?]) -> Text {
  outside = (levels.filter_map(level => level).min() else return line) - 1
  var marked = "", current = outside
  for i, c in line.char_list() {
    if levels[i] is some(level) {
      for next in current + 1..=level {
        marked.add(if next % 2 == 0 { "\u{202d}" } else { "\u{202e}" })
      }

      for _ in level..current { marked.add("\u{202c}") }
      current = level
    }

    match class_of(c) {
      :embed(_) | :force(_) | :end_embedding => {}
      // An isolate's ends keep their neighbors apart, so an invisible mark holds their place.
      :isolate(_) | :end_isolate => marked.add("\u{200e}")
      else => marked.push_char(c)
    }
  }

  marked + "\u{202c}".repeat(current - outside)
}

fn letter_direction(class: Class) -> Direction? {
  match class {
    :ltr => :ltr
    :rtl | :arabic => :rtl
    else => none
  }
}

fn direction_at(level: Int) -> Direction {
  if level % 2 == 0 { :ltr } else { :rtl }
}

// Returns each character's level, or none for a formatting code that the algorithm drops.
fn levels_of(text: Str, direction: Direction) -> List<Int?> {
  letters = text.char_list()
  classes = letters.map(class_of)
  base = Int(direction)
  signs = embedded(classes, base)
  var levels = List<Int?>.filled_by(letters.size, _ => none)
  for sequence in sequences(signs) {
    (first, last) = (sequence[0], sequence[sequence.size - 1])
    level = signs[first].level
    before = signs.get(first - 1)?.level else base
    after = if classes[signs[last].at] is :isolate(_) {
      base
    } else {
      signs.get(last + 1)?.level else base
    }

    var stretch = Stretch {
      letters: sequence.map(i => letters[signs[i].at]),
      classes: sequence.map(i => signs[i].class),
      direction: direction_at(level),
      before: direction_at(max(level, before)),
      after: direction_at(max(level, after)),
    }

    stretch.resolve_numbers()
    stretch.resolve_brackets()
    stretch.resolve_neutrals()
    for n, i in sequence { levels[signs[i].at] = raised(level, stretch.classes[n]) }
  }

  levels
}

// I1 and I2.
fn raised(level: Int, class: Class) -> Int {
  if class == direction_at(level).class() { return level }
  if level % 2 == 0 and class != :rtl { level + 2 } else { level + 1 }
}

// A character that takes part. The end of an isolate has the number of the sign that began it.
type Sign { at: Int, class: Class, level: Int, ends: Int? = none }

type Embedding { level: Int, forced: Direction? = none, is_isolate: Bool = false }

// X1 to X9, which follow the text's own direction codes.
fn embedded(classes: [Class], base: Int) -> List<Sign> {
  var signs = List<Sign>(), stack: List<Embedding> = [Embedding { level: base }]
  var open_isolates = List<Int>(), excess_isolates = 0, excess_embeddings = 0
  for at, class in classes {
    var ends: Int? = none
    if class == :end_isolate and open_isolates.pop() is some(start) {
      ends = start
      if excess_isolates > 0 {
        excess_isolates -= 1
      } else {
        excess_embeddings = 0
        stack.truncate(
          stack.find_last_where(one => one.is_isolate) else panic("an isolate is open")
        )
      }
    }

    top = stack[stack.size - 1]
    if class is not :embed(_) | :force(_) | :end_embedding | :ignored {
      own: Class = if class is :isolate(_) | :end_isolate { :neutral } else { class }
      signs.push(Sign { at, class: top.forced?.class() else own, level: top.level, ends })
    }

    inner = match class {
      :embed(direction) => Embedding { level: level_above(top.level, direction) }
      :force(direction) => Embedding { level: level_above(top.level, direction), forced: direction }
      :isolate(given) => {
        open_isolates.push(signs.size - 1)
        if excess_isolates > 0 {
          excess_isolates += 1  // It can have no effect, so its first letter isn't searched for.
          continue
        }

        direction = given else direction_inside(classes[at + 1..])
        Embedding { level: level_above(top.level, direction), is_isolate: true }
      }
      :end_embedding if excess_isolates == 0 => {
        if excess_embeddings > 0 {
          excess_embeddings -= 1
        } else if stack.size > 1 and not top.is_isolate {
          _ = stack.pop()
        }

        continue
      }
      else => continue
    }

    if inner.level <= deepest_level and excess_isolates == 0 and excess_embeddings == 0 {
      stack.push(inner)
    } else if inner.is_isolate {
      excess_isolates += 1
    } else if excess_isolates == 0 {
      excess_embeddings += 1
    }
  }

  signs
}

fn level_above(level: Int, direction: Direction) -> Int {
  if direction_at(level) == direction { level + 2 } else { level + 1 }
}

// P2, for an isolate that runs the way of its own first letter.
fn direction_inside(rest: [Class]) -> Direction {
  var depth = 0
  for class in rest {
    match class {
      :isolate(_) => depth += 1
      :end_isolate => if depth == 0 { break } else { depth -= 1 }
      else => if depth == 0 and letter_direction(class) is some(direction) { return direction }
    }
  }

  :ltr
}

// X10. Returns the numbers of the signs in each run of one level, which goes on past an isolate.
fn sequences(signs: [Sign]) -> List<List<Int>> {
  var found = List<List<Int>>(), sequence_of = List<Int>()
  for i, sign in signs {
    number = if sign.ends is some(start) {
      sequence_of[start]
    } else if signs.get(i - 1)?.level == sign.level {
      sequence_of[i - 1]
    } else {
      found.push([])
      found.size - 1
    }

    found[number].push(i)
    sequence_of.push(number)
  }

  found
}

// One such run, with the directions that are taken to lie before and after it.
type Stretch {
  letters: List<Char>,
  classes: List<Class>,
  direction: Direction,
  before: Direction,
  after: Direction,
}

// W1 to W7. They leave only letters, numbers and neutrals.
fn Stretch.resolve_numbers(edit self) {
  var previous = @before.class(), letter = @before.class()
  for edit class in @classes {
    if class == :accent { class = previous }
    previous = class
    if class is :ltr | :rtl | :arabic { letter = class }
    if class == :number and letter == :arabic { class = :arabic_number }
    if class == :arabic { class = :rtl }
  }

  for i in 1..@classes.size - 1 {
    match (@classes[i - 1], @classes[i], @classes[i + 1]) {
      (:number, :separator | :plus_or_minus, :number) => @classes[i] = :number
      (:arabic_number, :separator, :arabic_number) => @classes[i] = :arabic_number
      else => {}
    }
  }

  for i in 1..@classes.size {
    if @classes[i] == :unit and @classes[i - 1] == :number { @classes[i] = :number }
  }

  for i in reverse 1..@classes.size {
    if @classes[i - 1] == :unit and @classes[i] == :number { @classes[i - 1] = :number }
  }

  letter = @before.class()
  for edit class in @classes {
    if class is :ltr | :rtl { letter = class }
    if class == :number and letter == :ltr { class = :ltr }
    if class is :plus_or_minus | :separator | :unit { class = :neutral }
  }
}

// The way that a character pulls a neutral one beside it.
fn pull_of(class: Class) -> Direction? {
  if class is :number | :arabic_number { :rtl } else { letter_direction(class) }
}

fn Stretch.pull_before(self, at: Int) -> Direction {
  pull_of(@classes[..at].last_where(class => class != :neutral) else :neutral) else @before
}

// BD16.
fn Stretch.bracket_pairs(self) -> List<(Int, Int)> {
  var open = List<(Int, Char)>(), pairs = List<(Int, Int)>()
  for i, c in @letters {
    if @classes[i] != :neutral { continue }
    if closer_of(c) is some(closer) {
      if open.size == most_open_brackets { return [] }
      open.push((i, closer))
    } else if open.find_last_where(one => one.1 == c) is some(depth) {
      pairs.push((open[depth].0, i))
      open.truncate(depth)
    }
  }

  pairs.sorted()
}

// N0. A pair of brackets runs against the stretch only if what's in and before it does. As in
// Chromium, an accent on a bracket stays neutral.
fn Stretch.resolve_brackets(edit self) {
  for (start, end) in @bracket_pairs() {
    pulls = @classes[start..end].filter_map(pull_of)
    if pulls.is_empty() { continue }
    direction = if pulls.has(@direction) { @direction } else { @pull_before(start) }
    @classes[start] = direction.class()
    @classes[end] = direction.class()
  }
}

// N1 and N2. Neutrals run the way of what's on both sides, or else the way of the stretch.
fn Stretch.resolve_neutrals(edit self) {
  var start = 0, pull = @before
  for end in 0..=@classes.size {
    next = if end == @classes.size { @after } else { pull_of(@classes[end]) else continue }
    direction = if pull == next { pull } else { @direction }
    for i in start..end { @classes[i] = direction.class() }
    start = end + 1
    pull = next
  }
}
