import ./samples
import ./words

fn is_rude(line: Str) -> Bool { are_in(samples.board(line).text()[0]) }

test "a listed word is found anywhere in a line, but not inside another word" {
  for word in listed {
    for pattern in ["#", "# cats", "red #", "red # nap", " red  #  "] {
      expect is_rude(pattern.replace("#", word))
    }

    expect not is_rude("x{word} {word}x")
  }

  expect not is_rude("") and not is_rude("  ")
}

test "every listed noun has its plural" {
  // These endings are those of the words that aren't nouns.
  for word in listed.filter(
    word => not ["ed", "ing", "hat", "hitty"].any(end => word.ends_with(end))
  ) {
    is_plural = word.ends_with("s") and not ["ss", "us", "nis"].any(end => word.ends_with(end))
    plurals = ["{word}s", "{word}es", "{word}zes", "{word.trim_suffix("y")}ies"]
    expect is_plural or plurals.any(plural => listed.has(plural))
  }
}

test "no word that goals are made of is listed" {
  for word in each(words.Kind.all).words.words() { expect not is_rude(word) }
}
