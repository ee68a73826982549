// Makes valid scripts that are small and crowded, so that their steps often conflict.
import random

pub type Verb =
  | begin(child: Text, is_optional: Bool, replaces: Text?)
  | read(Text)
  | check(Text, Text)
  | write(Text, Text)
  | delete(Text)
  | add(Text, Int)
  | total(prefix: Text)
  | commit
  | abort

// `actor` takes the step. It's empty for the beginning of a root.
pub data Line { actor: Text, verb: Verb }

pub fn Line.text(self) -> Text {
  match @verb {
    :begin(child, is_optional, replaces) => {
      var text = "begin {child}"
      if is_optional { text.add(" optional") }
      if replaces is some(original) { text.add(" replaces {original}") }
      text
    }
    :read(key) => "read {@actor} {key}"
    :check(key, value) => "check {@actor} {key} {value}"
    :write(key, value) => "write {@actor} {key} {value}"
    :delete(key) => "delete {@actor} {key}"
    :add(key, amount) => "add {@actor} {key} {amount}"
    :total(prefix) => "total {@actor} {prefix}"
    :commit => "commit {@actor}"
    :abort => "abort {@actor}"
  }
}

pub fn source(lines: [Line]) -> Text { lines.map(line => line.text()).join("\n") }

const most_keys = 6
const extremes = [Int.max_value(), Int.max_value() - 1, Int.min_value(), Int.min_value() + 1]

// Mostly small, and otherwise at the edge of what a sum can hold.
fn number(edit rng: random.Rng) -> Int {
  if rng.below(6) == 0 { extremes[rng.below(extremes.size)] } else { rng.below(5) - 2 }
}

// Returns what the store holds before a script runs.
pub fn stored_values(edit rng: random.Rng) -> Map<Text, Text> {
  var values = Map<Text, Text>()
  for n in 0..most_keys {
    match rng.below(20) {
      0..=6 => {}
      7 => values["k{n}"] = "word"
      8 => values["k{n}"] = "9223372036854775808"
      else => values["k{n}"] = "{number(edit rng)}"
    }
  }

  values
}

pub fn generate(edit rng: random.Rng) -> List<Line> {
  var lines = List<Line>()
  var running = List<Text>(), optional_children = List<(Text, Text)>()
  key_count = 1 + rng.below(most_keys)
  head_start = rng.below(16)  // These first steps only grow the tree.
  for n in 0..10 + rng.below(90) {
    roll = if n < head_start { rng.below(30) } else { rng.below(100) }
    if running.is_empty() or roll < 8 {
      lines.push(Line { actor: "", verb: :begin("t{n}", false, none) })
      running.push("t{n}")
      continue
    }

    at = rng.below(running.size)
    actor = copy running[at]
    key = "k{rng.below(key_count)}"
    verb: Verb = match roll {
      8..=29 => {
        child = "{actor}/t{n}"
        is_optional = rng.below(2) == 0
        sibling = optional_children.last_where(((parent, _)) => parent == actor)
        replaces: Text? = if rng.below(3) == 0 { sibling.map(pair => pair.1) } else { none }
        running.push(child)
        if is_optional { optional_children.push((actor, child)) }
        :begin(child, is_optional, replaces)
      }
      30..=54 => :read(key)
      55..=56 => :check(key, "0")
      57..=68 => :write(key, "{n}")
      69 => :write(key, "word")
      70..=72 => :delete(key)
      73..=78 => :add(key, n)
      79..=82 => :add(key, number(edit rng))
      83..=86 => :abort
      else => :commit
    }

    if verb is :commit | :abort { _ = running.remove(at) }
    lines.push(Line { actor, verb })
  }

  // Most scripts finish what they began, with children ahead of their parents.
  for actor in reverse running {
    if rng.below(20) > 0 { lines.push(Line { actor, verb: :commit }) }
  }

  lines
}

// Makes a few consignments whose parcels are inspected by optional children. Those often fail, get
// replaced or are never ended, but all the others are ended.
pub fn generate_inspections(edit rng: random.Rng) -> List<Line> {
  var lines = List<Line>(), running = List<Text>(), optional = List<Text>()
  for n in 0..2 + rng.below(3) {
    lines.push(Line { actor: "", verb: :begin("c{n}", false, none) })
    running.push("c{n}")
  }

  key_count = 2 + rng.below(3)
  for n in 0..15 + rng.below(45) {
    at = rng.below(running.size)
    actor = copy running[at]
    key = "k{rng.below(key_count)}"
    roll = rng.below(100)
    verb: Verb = if roll < 30 or n < 6 {
      child = "{actor}/t{n}"
      is_optional = rng.below(4) > 0
      sibling = optional.last_where(name => name.cut_last('/').0 == actor)
      replaces: Text? = if rng.below(4) == 0 { sibling.map(name => copy name) } else { none }
      running.push(child)
      if is_optional { optional.push(child) }
      :begin(child, is_optional, replaces)
    } else if roll < 45 {
      :read(key)
    } else if roll < 65 or not actor.has('/') {
      :write(key, if rng.below(4) == 0 { "word" } else { "0" })
    } else if roll < 88 {
      :check(key, "0")
    } else if roll < 94 {
      :add(key, number(edit rng))
    } else {
      _ = running.remove(at)
      :commit
    }

    lines.push(Line { actor, verb })
  }

  for actor in reverse running {
    is_inspection = optional.any(name => "{actor}/".starts_with("{name}/"))
    if not is_inspection or rng.below(2) == 0 { lines.push(Line { actor, verb: :commit }) }
  }

  lines
}

// Makes consignments whose parcels clash again and again, with each other and with outsiders. Some
// have a child that fails. Their ends come in any order, and a few are missing.
pub fn generate_clashes(edit rng: random.Rng) -> List<Line> {
  var lines = List<Line>(), names = List<Text>(), ends = List<Line>()
  for ship in 0..2 + rng.below(3) {
    names.push("c{ship}")
    lines.push(Line { actor: "", verb: :begin("c{ship}", false, none) })
    for n in 0..rng.below(5) {
      actor = if n > 1 and rng.below(2) == 0 { copy names[names.size - 1] } else { "c{ship}" }
      names.push("{actor}/p{n}")
      lines.push(Line { actor, verb: :begin("{actor}/p{n}", rng.below(3) == 0, none) })
    }
  }

  key_count = 2 + rng.below(most_keys - 1)
  for n in 0..20 + rng.below(30) {
    actor = copy names[rng.below(names.size)]
    key = "k{rng.below(key_count)}"
    match rng.below(20) {
      0 => {
        lines.push(Line { actor, verb: :begin("{actor}/f{n}", false, none) })
        lines.push(Line { actor: "{actor}/f{n}", verb: :check(key, "0") })
        lines.push(Line { actor: "{actor}/f{n}", verb: :commit })
      }
      1..=10 => lines.push(Line { actor, verb: :read(key) })
      else => lines.push(Line { actor, verb: :write(key, "{n}") })
    }
  }

  for actor in names {
    roll = rng.below(30)
    if roll > 0 {
      ends.push(Line { actor, verb: if roll == 1 { :abort } else { :commit } })
    }
  }

  rng.shuffle(edit ends)
  lines + ends
}

// Makes consignments that have nothing wrong with them. Each of their transactions is required,
// only reads and adds, and has a commit.
pub fn generate_sound(edit rng: random.Rng) -> List<Line> {
  var lines = List<Line>(), running = List<Text>()
  for n in 0..120 {
    roll = rng.below(100)
    if running.is_empty() or roll < 8 {
      lines.push(Line { actor: "", verb: :begin("c{n}", false, none) })
      running.push("c{n}")
      continue
    }

    at = rng.below(running.size)
    actor = copy running[at]
    key = "k{rng.below(4)}"
    verb: Verb = match roll {
      8..=24 => {
        running.push("{actor}/p{n}")
        :begin("{actor}/p{n}", false, none)
      }
      25..=49 => :read(key)
      50..=84 => :add(key, 1 + rng.below(1000))
      else => {
        _ = running.remove(at)
        :commit
      }
    }

    lines.push(Line { actor, verb })
  }

  rng.shuffle(edit running)
  lines + running.map(actor => Line { actor, verb: :commit })
}

// Turns many of a script's reads into totals, and moves some of its writes to keys that aren't in
// `stored_values`, but sort among them.
pub fn with_totals(edit rng: random.Rng, make: fn(edit random.Rng) -> List<Line>) -> List<Line> {
  var lines = make(edit rng)
  for edit line in lines {
    line.verb = match (copy line.verb, rng.below(8)) {
      (:read(_), 0..=2) => :total("k")
      (:read(key), 3..=4) => :total(key)
      (:write(key, value), 0..=1) => :write("{key}{rng.below(2)}", value)
      (:add(key, amount), 0..=1) => :add("{key}{rng.below(2)}", amount)
      (:delete(key), 0..=3) => :delete("{key}{rng.below(2)}")
      else => continue
    }
  }

  lines
}
