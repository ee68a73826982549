import ./script as scripts

test "a total covers the keys under its prefix that could have a value, in the order of their bytes" {
  script = scripts.parse("""
    begin a
    read a n:stored
    write a n:é 1
    write a n:9 1
    add a n:10 1
    write a n: 1
    write a n 1
    write a n; 1
    write a N:1 1
    delete a n:deleted
    check a n:checked 1
    total a n:
    """)
  var values = List<Text?>.filled(script.keys.size, none)
  values[0] = "1"
  totals = Totals.new(script, values)
  expect totals.covered("n:").map(key => copy script.keys[key])
    == ["n:", "n:10", "n:9", "n:stored", "n:é"]
  expect totals.covered(each("A", "n:100", "z")).is_empty()
}

const most = "9223372036854775807"
const least = "-9223372036854775808"

test add_up {
  []                        => :number(0)
  ["+040", none, "-5"]      => :number(35)
  [most, least]             => :number(-1)
  [most, "1", "-9"]         => :overflow
  [least, "-1", "word"]     => :overflow
  [most, none, "word", "1"] => :not_a_number(2)
  ["9223372036854775808"]   => :not_a_number(0)
}
