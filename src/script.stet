// Reads a script. All of it is checked before any of it runs, so a mistake changes nothing.
import ./engine { KeyId, Request }
import ./family { Draft, Id, Member, world }
import ./record { Mode }

pub type Access = read | check(Text) | write(Text) | delete | add(Int)

pub fn Access.mode(self) -> Mode {
  match self {
    :read | :check(_) => :reading
    :write(_) | :delete | :add(_) => :writing
  }
}

pub type Action = begin(Id) | access(KeyId, Access) | total(prefix: Text) | commit | abort

// `tx` takes the step. A `begin` is the parent's step, so it keeps its place among the parent's
// own.
pub data Step { line: Int, text: Text, tx: Id, action: Action }

// A step's position in its script.
pub type StepId = Size

pub data Transaction { name: Text, member: Member, line: Int, replaces: Id? }

pub data Script {
  transactions: List<Transaction>,  // By id, so the first is the world.
  keys: List<Text>,  // By id.
  steps: List<Step>,  // In the order of their lines.
  prefixes: List<Text>,  // Those of its totals, sorted, less any that start with another.
}

pub fn Script.name(self, tx: Id) -> Str { @transactions[tx].name }

// Returns whether the key is under the prefix of one of the script's totals.
pub fn Script.is_totaled(self, key: Str) -> Bool {
  earlier = @prefixes[..@prefixes.partition_point(prefix => prefix <= key)]
  earlier.last() is some(prefix) and key.starts_with(prefix)
}

// Gives an id to each of these keys that has none yet.
pub fn Script.add_keys(edit self, keys: [Text]) {
  var known = Set.of(@keys)
  known.extend(keys)
  @keys = known.into_list()
}

pub type Problem =
  | not_utf8
  | carriage_return
  | unknown_step(Text)
  | expected(Text)
  | bad_name(Text)
  | not_begun(Text)
  | already_begun(Text)
  | already_ended(Text)
  | not_replaceable(Text)
  | bad_amount(Text)

pub fn Problem.message(self) -> Text {
  match self {
    :not_utf8 => "the line isn't UTF-8"
    :carriage_return => "there's a carriage return inside the line"
    :unknown_step(word) => "there's no step called {word}"
    :expected(form) => "expected {form}"
    :bad_name(name) => "the name {name} has an empty part"
    :not_begun(name) => "no earlier line begins {name}"
    :already_begun(name) => "an earlier line begins {name}"
    :already_ended(name) => "an earlier line commits or aborts {name}"
    :not_replaceable(name) => "only an optional sibling can be replaced, and {name} isn't one"
    :bad_amount(word) => "{word} isn't a 64-bit whole number"
  }
}

pub data Mistake { line: Int, problem: Problem }

table Verb | operands: Str {
  begin    | "NAME [optional] [replaces NAME]"
  read     | "NAME KEY"
  check    | "NAME KEY VALUE"
  write    | "NAME KEY VALUE"
  delete   | "NAME KEY"
  add      | "NAME KEY AMOUNT"
  total    | "NAME PREFIX"
  commit   | "NAME"
  abort    | "NAME"
}

fn Verb.misuse(self) -> Problem { :expected("{@name} {@operands}") }

data Declared { draft: Draft, line: Int, replaces: Size? = none, has_ended: Bool = false }

// Until `finish`, a transaction is known by its position in `declared`.
type Parser {
  declared: Map<Text, Declared>,
  keys: Set<Text>,
  prefixes: Set<Text>,
  steps: List<Step>,
}

pub fn parse(source: [u8]) -> Script {
  text = source.utf8() else {
    at = source.split('\n').list().find_where(line => line.utf8() is none)
    fail Mistake { line: 1 + (at else panic("some line isn't UTF-8")), problem: :not_utf8 }
  }

  var parser = Parser { declared: Map(), keys: Set(), prefixes: Set(), steps: [] }
  parser.declared[""] = Declared { draft: Draft { parent: world, is_required: false }, line: 0 }
  for index, untrimmed in text.lines() {
    line = untrimmed.trim()
    if line.has('\r') { fail Mistake { line: index + 1, problem: :carriage_return } }
    if line.is_empty() or line.starts_with("#") { continue }
    parser.add_step(index + 1, line) catch problem { fail Mistake { line: index + 1, problem } }
  }

  parser.finish()
}

const blanks = ascii_set(" \t")

// Returns the first word, and what follows the blanks after it.
fn cut_word(text: Str) -> (Str, Str) {
  end = text.find_in(blanks) else text.size
  (text[..end], text[end..].trim_start())
}

fn Parser.add_step(edit self, line: Int, text: Str) {
  (word, operands) = cut_word(text)
  verb = Verb.from_name(word) else fail Problem.unknown_step(word)
  (name, rest) = cut_word(operands)
  if name.is_empty() { fail verb.misuse() }
  if name.split('/').any(segment => segment.is_empty()) { fail Problem.bad_name(name) }

  tx = @find_running(if verb is :begin { parent_name(name) } else { name })
  (key, value) = cut_word(rest)
  action: Action = match (verb, key, value) {
    (:begin, _, _) => :begin(@declare(line, name, tx, rest))
    (:commit, "", _) => :commit
    (:abort, "", _) => :abort
    (_, "", _) => fail verb.misuse()
    (:read, _, "") => :access(@key_id(key), :read)
    (:delete, _, "") => :access(@key_id(key), :delete)
    (:total, _, "") => {
      @prefixes.add(key)
      :total(key)
    }
    (_, _, "") => fail verb.misuse()
    (:check, _, _) => :access(@key_id(key), :check(value))
    (:write, _, _) => :access(@key_id(key), :write(value))
    (:add, _, _) => :access(@key_id(key), :add(value.to_int() else fail Problem.bad_amount(value)))
    (:read | :delete | :total | :commit | :abort, _, _) => fail verb.misuse()
  }

  if action is :commit | :abort { @declared.value_at(tx).has_ended = true }
  @steps.push(Step { line, text, tx, action })
}

// A root's parent is the world, whose name is empty.
fn parent_name(name: Str) -> Str { name[..name.find_last('/') else 0] }

fn Parser.find_running(self, name: Str) -> Size {
  at = @declared.position(name) else fail Problem.not_begun(name)
  if @declared.value_at(at).has_ended { fail Problem.already_ended(name) }
  at
}

fn Parser.find_replaceable(self, name: Str, parent: Size) -> Size {
  at = @declared.position(name) else fail Problem.not_begun(name)
  draft = @declared.value_at(at).draft
  if draft.parent != parent or draft.is_required { fail Problem.not_replaceable(name) }
  at
}

fn Parser.declare(edit self, line: Int, name: Str, parent: Size, options: Str) -> Size {
  if @declared.has(name) { fail Problem.already_begun(name) }
  if parent == world and not options.is_empty() { fail Problem.expected("only a name for a root") }

  words = options.words().list()
  is_optional = words.first() == "optional"
  replaces: Size? = match words[Int(is_optional)..] {
    [] => none
    ["replaces", original] => @find_replaceable(original, parent)
    else => fail Verb.begin.misuse()
  }

  draft = Draft { parent, is_required: parent != world and not is_optional }
  @declared[name] = Declared { draft, line, replaces }
  @declared.size - 1
}

fn Parser.key_id(edit self, key: Str) -> KeyId {
  @keys.add(key)
  @keys.position(key) else panic("the key was just added")
}

// Gives each transaction its id.
fn Parser.finish(take self) -> Script {
  Parser { declared, keys, prefixes, steps } = take self
  members = family.arrange(declared.map((_, entry) => entry.draft))
  var transactions = List<Transaction>()
  for at, (name, entry) in declared.into_list() {
    replaces = entry.replaces.map(original => members[original].span.id)
    transactions.push(Transaction { name, member: members[at], line: entry.line, replaces })
  }

  transactions.sort_by_int(transaction => transaction.member.span.id)

  var placed = steps
  for edit step in placed {
    step.tx = members[step.tx].span.id
    if step.action is :begin(child) { step.action = :begin(members[child].span.id) }
  }

  Script { transactions, keys: keys.into_list(), steps: placed, prefixes: shortest(prefixes) }
}

// Returns the prefixes that start with no other, in order.
fn shortest(prefixes: Set<Text>) -> List<Text> {
  var kept = List<Text>()
  for prefix in prefixes.keys().sorted() {
    if not (kept.last() is some(last) and prefix.starts_with(last)) { kept.push(prefix) }
  }

  kept
}
