import ./calendar { Calendar }
import ./clues { read_archive }
import ./reading { complaints, read }

test "a citation may have parentheses inside it, or be in several parts" {
  credit = each("Ann", "Ann(1)", "Ann (tape 1 (side B), 12:40)", "Ann (née Roy) (tape 1)")
  expect read("{credit}: [x] in 1952").clues[0].source == "ann"
}

test "two narrators with maiden names aren't taken for one" {
  text = "Mary (Roy) Tremblay (tape 1): [x] in 1952\nMary (Hill) Kowalchuk (tape 2): [x] in 1953"
  expect complaints(text).map(((line, _)) => line) == [1, 2]
}

test "a source loses nothing that's outside a pair of parentheses" {
  calendar = Calendar.load(1952, 1952)
  var credits: List<Text> = ["ann"]
  for _ in 0..6 {
    credits = credits.flat_map(credit => ["(", ")", "x"].map(piece => credit + piece))
    for credit in credits {
      // Erases citations from the inside out.
      var name = copy credit
      for _ in 0..credit.size { name = name.replace("x)", ")").replace("()", "") }

      archive = read_archive(calendar, "{credit}: [x] in 1952") catch _ { continue }
      expect (credit, archive.clues[0].source) == (credit, name)
    }
  }
}

test "a credit needs a name, and ends with the colon before the first event" {
  credit = each("", "Ann", ":", "(tape 1):", "Ann: said", "Ann\u{b}")
  expect complaints("{credit} [x] in 1952") == [(1, CreditProblem.no_source.message)]
}
