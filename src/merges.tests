fn numbered_pairs(count: Size) -> Text { List.filled_by(count, at => "k{at}:z").join(",") }

test "each `from` goes to its `to`, and any other kind keeps its own row" {
  merge = parse("a:c,b:c,d:e")
  expect ["a", "b", "c", "d", "e", "f"].map(kind => Text(merge.row_of(kind)))
    == ["c", "c", "c", "e", "e", "f"]
  expect Merge().row_of("a") == "a"
}

test "a pair is two keys with one colon between them" {
  longest = "k".repeat(64)
  expect parse("{longest}:0-9").row_of(longest) == "0-9"
  expect parse(each("{longest}k:a", "a:{longest}k")) fails :not_a_pair
}

expect parse(each("a", "a:", ":a", ":", "a::b", "a:b:c", "A:b", "a:B", "a:é")) fails :not_a_pair
expect parse(each(",", "a:b,", ",a:b", "a:b,,c:d", "a:b, c:d", "a:b ")) fails :not_a_pair
expect parse(each("a:b,a:c", "a:b,a:b", "a:b,c:d,a:d")) fails :repeated_from
expect parse(each("a:a", "a:b,b:c", "b:c,a:b", "a:b,b:a", "a:b,x:y,c:a")) fails :from_and_to
expect parse(numbered_pairs(50)).row_of("k49") == "z"
expect parse(numbered_pairs(51)) fails :too_many_pairs
