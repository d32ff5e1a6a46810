// Plain versions of the rules, to compare them with. They share no code with the rules on purpose,
// so that one slip can't change both.
import ./dictionary { built_in }
import ./neighbors { Neighbor }

pub fn slow_score(word: Str) -> Int {
  points = "12221322153121125111133535"
  word.bytes.sum(letter => Int(points[letter - 'a'] - '0')) + 2 * max(word.size - 4, 0)
}

pub fn slow_best_word(letters: Str) -> Text { slow_best_of(built_in.all, letters) }

pub fn slow_best_of(words: [Text], letters: Str) -> Text {
  var best = ""
  for word in words {
    var left: List<u8> = letters.bytes
    for letter in word.bytes { left.remove(left.find(letter) else break) }
    if left.size == letters.size - word.size and slow_score(word) > slow_score(best) { best = word }
  }

  best
}

pub fn slow_vocabulary(neighbor: Neighbor) -> List<Text> {
  built_in.everyday.filter(word => match neighbor {
    :pip => word.size < 5
    :captain => word.bytes.count(letter => "aeiou".bytes.has(letter)) == 1
    :bella => "aeiou".bytes.has(word[word.size - 1])
    :odile => not word.contains("e")
    :ames => word[0] < 'g'
    :quince => word.size > 4
  })
}
