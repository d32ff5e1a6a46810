// The regular endings of English. The word lists give only a stem for most words, and its other
// forms are made here.
import ./words { is_vowel }

// A pattern says which endings a stem takes. An irregular verb's past forms are listed separately.
pub type Pattern =
  | unchanging
  | noun
  | verb
  | doubling_verb
  | irregular_verb
  | irregular_doubling_verb
  | adjective
  | doubling_adjective

pub fn forms(stem: Str, pattern: Pattern) -> List<Text> {
  match pattern {
    :unchanging => [stem]
    :noun => [stem, with_s(stem)]
    :verb => [stem, with_s(stem), with_ending(stem, "ed"), with_ing(stem)]
    :doubling_verb => [stem, with_s(stem), doubled(stem, "ed"), doubled(stem, "ing")]
    :irregular_verb => [stem, with_s(stem), with_ing(stem)]
    :irregular_doubling_verb => [stem, with_s(stem), doubled(stem, "ing")]
    :adjective => [stem, with_ending(stem, "er"), with_ending(stem, "est")]
    :doubling_adjective => [stem, doubled(stem, "er"), doubled(stem, "est")]
  }
}

fn with_s(stem: Str) -> Text {
  hisses = ["s", "x", "z", "sh", "ch"].any(ending => stem.ends_with(ending))
  if hisses or ends_in_consonant_and_y(stem) { with_ending(stem, "es") } else { "{stem}s" }
}

// Adds an ending that begins with an e.
fn with_ending(stem: Str, ending: Str) -> Text {
  if ends_in_consonant_and_y(stem) { return "{stem[..stem.size - 1]}i{ending}" }
  "{stem.strip_suffix("e") else stem}{ending}"
}

fn with_ing(stem: Str) -> Text {
  if stem.strip_suffix("ie") is some(start) { return "{start}ying" }
  if ["ee", "oe", "ye"].any(ending => stem.ends_with(ending)) { return "{stem}ing" }
  "{stem.strip_suffix("e") else stem}ing"
}

fn doubled(stem: Str, ending: Str) -> Text { "{stem}{stem[stem.size - 1..]}{ending}" }

fn ends_in_consonant_and_y(stem: Str) -> Bool {
  stem.size >= 2 and stem.ends_with("y") and not is_vowel(stem[stem.size - 2])
}
