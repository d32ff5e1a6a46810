import ./dictionary { Dictionary }
import ./helpers { level, list, rows }
import ./round { Play }

fn noted(neighbor: Neighbor, dictionary: Dictionary) -> Notebook {
  var notebook = Notebook(neighbor)
  notebook.note(
    dictionary,
    Round(dictionary, neighbor, rows("orchard", "lawniuu"), level, :shady, Play {}),
  )
  notebook
}

test "the neighbor's best on each side is known, and a better word there was missed" {
  notebook = noted(:pip, Dictionary(list("card lawn orchard"), []))
  expect notebook.known == ["card", "lawn"] and notebook.missed == ["orchard"]
}

test "a word that was missed only for being uncommon isn't written down" {
  notebook = noted(:pip, Dictionary(list("car"), list("card")))
  expect notebook.known == ["car"] and notebook.missed == []
}

test "a page lists a word once, and keeps the newest twelve" {
  expect with_word(list("a b c"), "a") == list("b c a")
  expect with_word(list("a b c d e f g h i j k l"), "m") == list("b c d e f g h i j k l m")
}

test "a later round adds to what's written, and to the hunches that are crossed off" {
  dictionary = Dictionary(list("card lawn orchard quiz quiet"), [])
  var notebook = noted(:pip, dictionary)
  notebook.guess(:with_a)
  notebook.note(
    dictionary,
    Round(dictionary, :pip, rows("quietzz", "vvwwkky"), level, :shady, Play {}),
  )
  notebook.note(
    dictionary,
    Round(dictionary, :pip, rows("quietxx", "vvwwkky"), level, :shady, Play {}),
  )
  notebook.guess(:no_repeats)
  expect notebook.known == list("card lawn quiz") and notebook.missed == list("orchard quiet")
  expect notebook.ruled_out == [:with_a, :no_repeats]
}
