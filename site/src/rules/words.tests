import ./themes { Theme }

test "every listed word is a word, and nothing else is but a regular word's S ending" {
  stems = Set.of(regular.upper_ascii().words().list().map(word => copy word))
  var listed = copy stems
  listed.extend(other.upper_ascii().words().list().map(word => copy word))
  expect listed.all(word => is_word(word))

  endings =
    stems.into_list().flat_map(stem => ["{stem}S", "{stem}ES", "{stem[..stem.size - 1]}IES"])
  expect listed.union(Set.of(endings)).has_all(built_in)
  expect endings.chunks(3).list().all(forms => forms.any(form => is_word(form)))
}

test "every subject's words are built in" {
  expect Theme.all.flat_map(theme => theme.words()).filter(word => not is_word(word)) == []
}

test with_s {
  "PEAR"  => "PEARS"
  "GLASS" => "GLASSES"
  "FOX"   => "FOXES"
  "BUZZ"  => "BUZZES"
  "ARCH"  => "ARCHES"
  "DISH"  => "DISHES"
  "MOTH"  => "MOTHS"
  "BERRY" => "BERRIES"
  "KEY"   => "KEYS"
}
