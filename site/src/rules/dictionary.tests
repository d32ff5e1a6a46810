import ./helpers { list }

test "every word is three to eight small letters, and is listed once" {
  expect built_in.all.all(word => 3 <= word.size <= 8)
  expect built_in.all.all(word => word.bytes.all(letter => letter is 'a'..='z'))
  expect Set.of(built_in.all).size == built_in.all.size
  expect built_in.all.size > 29_000
}

test "each kind of word is among the everyday ones" {
  for word in "oaks berries fenced dropped chooses chose cutting riper reddest the geese".words() {
    expect built_in.everyday.has(word)
  }
}

test "an uncommon word is listed, but isn't an everyday one" {
  expect built_in.all.has("sestina") and not built_in.everyday.has("sestina")
}

test "a coarse word is listed once and last, whichever other list has it" {
  dictionary = Dictionary(["hell", "hello"], ["nudes", "sexton"], coarse: ["hell", "nudes"])
  expect dictionary.everyday == ["hello"]
  expect dictionary.all == ["hello", "sexton", "hell", "nudes"]
}

test "regular endings aren't put on irregular words" {
  for word in "choosed cutted gooses mouses droped stomaches doormans".words() {
    expect not built_in.all.has(word)
  }
}

test "an awkward stem gives its real forms, and no made-up one" {
  listed = "dopeyer dopeyest priceyer unwinded deepses dopier dopiest pricier priciest unwound deeps".words()
    .list()
    .filter(word => built_in.all.has(word))
  expect listed.join(" ") == "dopier dopiest pricier priciest unwound deeps"
}

// The tests below look for a stem that's in the wrong file, where it would get the wrong endings.
test "no adjective has an -ey that its degrees would drop" {
  expect list(adjectives).filter(stem => stem.ends_with("ey")) == []
}

test "no noun is already a plural" {
  singulars = Set.of(list(nouns) + list(verbs) + list(adjectives))
  plurals = list(nouns).filter(stem => {
    stem.strip_suffix("s") is some(one) and not one.ends_with("s") and singulars.has(one)
  })

  expect plurals == []
}

fn without_prefix(stem: Str) -> Text {
  for prefix in "be for mis out over re un up".words() {
    if stem.strip_prefix(prefix) is some(root) and root.size >= 3 { return root }
  }

  stem
}

test "no regular verb is built on an irregular one, but for those whose past is in -ed as well" {
  irregular = list(irregular_verbs) + list(irregular_doubling_verbs)
  roots = Set.of(irregular + irregular.map(stem => without_prefix(stem)))
  regular = list(verbs) + list(doubling_verbs)
  expect regular.filter(stem => roots.has(without_prefix(stem))) == ["belie", "relay", "wind"]
}

test "a short stem with one vowel before its last letter doubles that letter" {
  undoubled = list(verbs) + list(irregular_verbs) + list(adjectives)
  short = undoubled.filter(stem => {
    is_closed = words.is_vowel(stem[stem.size - 2]) and not "wxy".bytes.has(stem[stem.size - 1])
    is_closed and stem.bytes.count(words.is_vowel) == 1
  })

  expect short == []
}

test "ordinary words are listed, and so are the plain forms of words that take no endings here" {
  wanted = "academic abnormal citation slowed slowing hanged forsaken absences analysts reunions"
  expect list(wanted).filter(word => not built_in.all.has(word)) == []
}

test "rarer words that a player may well try are listed, for the player alone" {
  wanted = list("jag jags juke zigs zags chows coifs clacks clacked knells cruxes duchies")
    + list("paddies caddies stenches costars patinas treadles")
  expect wanted.filter(word => not built_in.all.has(word) or built_in.everyday.has(word)) == []
}
