fn refuses(line: Str) -> Bool {
  _ = parse(line) catch refusal { return refusal.reason is :bad_arguments }
  false
}

test "an observation's numbers may be at the ends of their ranges, but not beyond" {
  observation = Observation { from: "A", to: "b.2", rise: -10_000_000_000, sigma: 1_000_000 }
  expect parse("OBS 26/1  A b.2 -10000000000 1000000")
    == :command(:revise(:add("26/1", observation)))
  expect not refuses("OBS x A B 10000000000 1")

  for numbers in ["10000000001 1", "-10000000001 1", "0 0", "0 1000001", "1.5 1", "1", "1 1 1"] {
    expect refuses("OBS x A B {numbers}")
  }

  expect refuses("OBS x A B 99999999999999999999 1") and refuses("FIX A 10000000001")
}

test "an observation joins two different markers" { expect refuses("OBS x A A 0 1") }

test "a name has up to 32 plain characters" {
  expect not refuses("DROP {"n".repeat(32)}")
  expect refuses("DROP {"n".repeat(33)}") and refuses("DROP é") and refuses("DROP a=b")
}

test "a query takes a name, and then an edition or nothing" {
  expect refuses("HEIGHT") and refuses("HEIGHT A 1 2") and refuses("OBSERVATION")
  expect parse("HEIGHT A 2") == :query(:height("A", 2))
}

test "LOOSEN reaches from 0 to 1,000 sections, and 0 if it doesn't say" {
  expect parse("LOOSEN A") == :command(:revise(:loosen("A", 0)))
  expect parse("LOOSEN A 1000") == :command(:revise(:loosen("A", 1_000)))
  for rest in ["", "A -1", "A 1001", "A B", "A 1 2"] { expect refuses("LOOSEN {rest}") }
  expect refuses("TIGHTEN") and refuses("TIGHTEN A 1")
}

test "FIT takes LOCAL, WITHOUT and a marker, or nothing" {
  expect parse("FIT") == :fit(:plain) and parse("FIT LOCAL") == :fit(:local)
  expect refuses("FIT NEARBY") and refuses("FIT LOCAL 1") and refuses("FIT local")

  for name in ["D", "LOCAL", "WITHOUT"] {
    expect parse("FIT WITHOUT {name}") == :fit(:without(Name(name)))
  }

  expect refuses("FIT WITHOUT a=b") and refuses("FIT WITHOUT {"n".repeat(33)}")
}

test "any line is either parsed or refused" (line: List<u8>) { _ = refuses(line.utf8_lossy()) }
