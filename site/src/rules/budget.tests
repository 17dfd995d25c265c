import ../old_saves/read_third_version { TermsV3 }
import ./samples { DrawnBudget, budget_of, expense, professor, usual }

fn two_lines() -> Budget {
  budget_of(usual, [professor("Ada", 2), expense("École Normale", :partner, 30_000, 0, 0)])
}

test "a partner or a person can't be entered twice, however the name is spaced or capitalized" {
  var budget = two_lines()
  again = expense(each("École Normale", " éCOLE   normale ", "ADA"), :partner, 1, 1, 1)
  expect budget.add(again.name, again.item) fails Refusal.name_is_taken
}

test "a partner can't be entered twice by pasting its official spelling, or with other punctuation" {
  (first, second) = each(
    ("University of Hawaiʻi", "University of Hawai'i"),
    ("Boğaziçi", "BOĞAZİÇİ"),
    ("Acme, Inc.", "Acme Inc"),
  )
  var budget = budget_of(usual, [expense(first, :partner, 30_000, 0, 0)])
  expect budget.add(Name(second), copy budget.lines[0].item) fails Refusal.name_is_taken
}

test "a line can keep its own name, but can't take another's" {
  var budget = two_lines()
  budget.replace(Line { ..professor("ada", 1), id: 1 })
  expect budget.replace(Line { ..professor("école normale", 1), id: 1 }) fails Refusal.name_is_taken
  expect budget.lines.map(line => "{line.name}") == ["ada", "École Normale"]
}

test "a late edit to a removed line doesn't land on a newer one" {
  var budget = two_lines()
  removed = budget.lines[1]
  budget.remove(removed.id)
  budget.add(Name("Bo"), professor("Bo", 1).item)
  expect budget.replace(removed) fails Refusal.line_is_gone
}

test "a figure is refused, and not dropped, if another tab's budget has another kind of line there" {
  var budget = two_lines()
  expect budget.set_amount(1, 0, 500) fails Refusal.line_is_gone
  expect budget.set_months(2, 0, 1) fails Refusal.line_is_gone
}

test "a saved budget reads back" {
  expect json.try_decode<Budget>(json.encode(two_lines())) == two_lines()
}

test "any budget reads back" (drawn: DrawnBudget, heading: Heading) {
  var budget = drawn.budget()
  budget.heading = heading
  expect json.try_decode<Budget>(json.encode(budget)) == budget
}

test "a saved budget that breaks a rule isn't read" {
  (good, bad) = each(
    (`"months":2.00`, `"months":3.01`),
    ("École Normale", "ada"),
    (`"id":2`, `"id":1`),
    (`"next_id":3`, `"next_id":2`),
    ("[30000,", "[-1,"),
    ("[30000,", "["),
    (`"year_count":3`, `"year_count":6`),
    (`"project":{"dollars":500000}`, `"project":"off"`),
    (`,"own_rate":0.00`, ""),
    (`"own_rate":0.00`, `"own_rate":null`),
    (`"own_rate":0.00`, `"own_rate":100.01`),
    (`"kind":"partner"`, `"kind":"travel"`),
  )

  expect json.try_decode<Budget>(json.encode(two_lines()).replace(good, bad)) is none
}

test "a file that has used up its ids takes no more lines, and doesn't crash" {
  text = json.encode(two_lines()).replace(`"next_id":3`, `"next_id":9223372036854775807`)
  var budget = json.decode<Budget>(text)
  expect budget.add(Name("Bo"), professor("Bo", 1).item) fails Refusal.no_ids_left
}

// The path to each member of an object, and of the objects in it.
fn paths_in(tree: json.Tree) -> List<List<Text>> {
  :object(members) = tree else return []
  var paths = List<List<Text>>()
  for index, name in members.names {
    start: List<Text> = [name]
    paths.push(start)
    for rest in paths_in(members.values[index]) { paths.push(start + rest) }
  }

  paths
}

// The terms are listed from the file itself, so this covers one that's added later.
fn expect_every_term_is_needed(file: json.Tree) {
  for names in paths_in(file).filter(it => it[0] == "terms") {
    path = names.map(name => name[..])
    var lacking = copy file
    expect lacking.remove_at(path) is not none and json.try_decode<Budget>(lacking.json()) is none
    expect lacking.put_at(path, :null) and json.try_decode<Budget>(lacking.json()) is none
  }
}

test "a budget opens on the terms in its file, and not if one is left out" (terms: Terms) {
  saved = json.encode(budget_of(terms, [professor("Ada", 2)]))
  expect json.decode<Budget>(saved).terms == terms
  expect_every_term_is_needed(json.decode<json.Tree>(saved))
}

data EarlierFile is Json { heading: Heading, terms: TermsV3, lines: List<Int>, next_id: Int }

test "an earlier version's budget opens on the terms in its file, and not if one is left out" (
  terms: TermsV3,
) {
  saved = json.encode(EarlierFile { heading: Heading {}, terms, lines: [], next_id: 1 })
  text = each("\{", `{"stet_version":2,`, `{"stet_version":3,`) + saved[1..]
  expect json.decode<Budget>(text).terms == terms.upgraded()
  expect_every_term_is_needed(json.decode<json.Tree>(text))
}
