test "every word is three to eight small letters, and is listed once" {
  expect built_in.all.all(word => 3 <= word.size <= 8)
  expect built_in.all.all(word => word.bytes.all(letter => letter is 'a'..='z'))
  expect Set.of(built_in.all).size == built_in.all.size
  expect built_in.all.size > 29_000
}

test "each kind of word is among the everyday ones" {
  for word in "oaks berries fenced dropped chooses chose cutting riper reddest the geese".words() {
    expect built_in.everyday.has(word)
  }
}

test "an uncommon word is listed, but isn't an everyday one" {
  expect built_in.all.has("sestina") and not built_in.everyday.has("sestina")
}

test "regular endings aren't put on irregular words" {
  for word in "choosed cutted gooses mouses droped stomaches doormans".words() {
    expect not built_in.all.has(word)
  }
}

test "an awkward stem gives its real forms, and no made-up one" {
  listed = "dopeyer dopeyest priceyer unwinded deepses dopier dopiest pricier priciest unwound deeps".words()
    .list()
    .filter(word => built_in.all.has(word))
  expect listed.join(" ") == "dopier dopiest pricier priciest unwound deeps"
}
