test "a neighbor says only words that suit its habit" {
  (neighbor, cue) = (each(Neighbor.all), each(Cue.all))
  for written in remark(neighbor, cue).lower_ascii().words() {
    word = written.bytes.filter(letter => letter is 'a'..='z').utf8_lossy()
    expect neighbor.habit.allows(word)
  }
}
