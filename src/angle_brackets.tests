import ./script { sentences }

fn keys_in(text: Str) -> Text { script.parse(text).map(word => word.key).join(" ") }

test "a quotation's margin and a word's angle brackets aren't signs" {
  words = script.parse("> He said <go on> now\n> > if x > 5")
  expect words.map(word => word.key) == ["he", "said", "go", "on", "now", "if", "x", ">", "5"]
}

test "a closing bracket belongs to the word before it, whatever punctuation or space is between" {
  (open, close) = each(("<", ">"), ("(", ")"), ("[", "]"), ("\{", "}"))
  between = each("", " ", "—", " —", "— ", "-", "--", "/", "…", "...", " ...", ",", "?—", "”")
  page = "{open}I will{each(" ", "\n", "\n\n")}find you{between}{close} said the voice."
  expect keys_in(page) == "i will find you said the voice"
  expect script.quote(script.parse(page)[3..4]) == "you{between}{close}"
}

test "a closing bracket doesn't hide the end of a sentence, or make one" {
  expect sentences("<Go!—> He went") == [1, 2, 2] and sentences("<Go—> he said") == [1, 1, 1]
  expect sentences("<Go!—>, he said") == [1, 1, 1] and sentences("<Go—>. He went") == [1, 2, 2]
  expect keys_in("<https://fsf.org/> Everyone") == "https fsforg everyone"
}

test "an angle bracket that closes nothing is a sign" {
  expect keys_in("3 > 2") == "3 > 2" and keys_in("a -> b") == "a > b"
  expect keys_in("x < y and y > z") == "x < y and y > z"
  expect keys_in("<so—> x > y") == "so x > y" and keys_in("x <y and 3 > 2") == "x y and 3 > 2"
  expect keys_in("<so x > y{each("", "—")}> he said") == "so x > y he said"
}
