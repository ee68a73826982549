test "reads every kind of step, and numbers transactions in preorder" {
  script = parse("""
    # Two roots.
    begin ship
    begin audit

    begin ship/toys optional
      write  ship/toys\tstatus  held at #4 \r
    check audit status fine
    add ship duty -5
    read ship duty
    delete ship status
    abort ship/toys
    commit ship
    """)
  expect script.transactions.map(each_one => (each_one.name, each_one.line))
    == [("", 0), ("ship", 2), ("ship/toys", 5), ("audit", 3)]
  expect script.keys == ["status", "duty"]
  expect script.steps.map(step => (step.line, step.tx, step.action)) == [
    (2, world, :begin(1)),
    (3, world, :begin(3)),
    (5, 1, :begin(2)),
    (6, 2, :access(0, :write("held at #4"))),
    (7, 3, :access(0, :check("fine"))),
    (8, 1, :access(1, :add(-5))),
    (9, 1, :access(1, :read)),
    (10, 1, :access(0, :delete)),
    (11, 2, :abort),
    (12, 1, :commit),
  ]
}

test "a child is required unless it's marked optional" {
  script = parse("begin a\nbegin a/b\nbegin a/c optional")
  expect script.transactions[2..].map(child => child.member.is_required) == [true, false]
}

type Letter = a | b

fn spell(letters: [Letter]) -> Text { "k" + letters.map(letter => letter.name).join("") }

test "a key is totaled if it starts with any total's prefix" (
  words: List<List<Letter>>,
  key: List<Letter>,
) {
  prefixes = words.map(word => spell(word))
  script = parse("begin t\n" + prefixes.map(prefix => "total t {prefix}\n").join(""))
  expect script.is_totaled(spell(key)) == prefixes.any(prefix => spell(key).starts_with(prefix))
}

test "stored keys are added once, and the script's own keep their ids" {
  var script = parse("begin a\nread a z\nread a y")
  script.add_keys(["x", "y"])
  expect script.keys == ["z", "y", "x"]
}

// Returns what's wrong with these lines, when they follow `begin a`.
fn complaint(lines: Str) -> Text {
  _ = parse("begin a\n{lines}") catch mistake {
    return "{mistake.line}: {mistake.problem.message()}"
  }

  "nothing"
}

test complaint {
  ""                                  => "nothing"
  "launch a"                          => "2: there's no step called launch"
  "begin"                             => "2: expected begin NAME [optional] [replaces NAME]"
  "begin a/b maybe"                   => "2: expected begin NAME [optional] [replaces NAME]"
  "begin b optional"                  => "2: expected only a name for a root"
  "begin a/c replaces a/b"            => "2: no earlier line begins a/b"
  "begin a/b\nbegin a/c replaces a/b" => "3: only an optional sibling can be replaced, and a/b isn't one"
  "begin a/c replaces a"              => "2: only an optional sibling can be replaced, and a isn't one"
  "begin a"                           => "2: an earlier line begins a"
  "begin b/c"                         => "2: no earlier line begins b"
  "begin /b"                          => "2: the name /b has an empty part"
  "begin a/"                          => "2: the name a/ has an empty part"
  "read b k"                          => "2: no earlier line begins b"
  "read a"                            => "2: expected read NAME KEY"
  "delete a k v"                      => "2: expected delete NAME KEY"
  "write a k"                         => "2: expected write NAME KEY VALUE"
  "total a"                           => "2: expected total NAME PREFIX"
  "total a k 1"                       => "2: expected total NAME PREFIX"
  "commit a now"                      => "2: expected commit NAME"
  "add a k 1.5"                       => "2: 1.5 isn't a 64-bit whole number"
  "add a k 9223372036854775808"       => "2: 9223372036854775808 isn't a 64-bit whole number"
  "commit a\nabort a"                 => "3: an earlier line commits or aborts a"
  "abort a\nbegin a/b"                => "3: an earlier line commits or aborts a"
}

expect parse(concat(["begin a\nwrite a k ", [u8(0xff)]])) fails Mistake {
  line: 2,
  problem: :not_utf8,
}

// A line, and what comes between it and the next.
type Content = write | comment | empty

table Break | text: Str {
  lf        | "\n"
  crlf      | "\r\n"
  cr        | "\r"
  padded_cr | " \r\t"
}

test "every step is read whole, or the script is refused at the first line that would hide one" (
  pieces: List<(Content, Break)>,
) {
  var source = "begin a\n", steps: List<Text> = ["begin a"]
  var line = 2, is_line_used = false, first_shared_line: Int? = none
  for n, (content, after) in pieces {
    text = match content {
      :write => "write a k {n}"
      :comment => "# note {n}"
      :empty => ""
    }

    source.add("{text}{after.text}")
    if content is :write { steps.push(text) }
    if content is not :empty {
      if is_line_used and first_shared_line is none { first_shared_line = line }
      is_line_used = true
    }

    if after is :lf | :crlf {
      line += 1
      is_line_used = false
    }
  }

  script = parse(source) catch mistake {
    expect mistake.line == first_shared_line
    expect mistake.problem.message().contains("carriage return")
    return
  }

  expect script.steps.map(step => step.text) == steps and first_shared_line is none
}
