// Why a regular text's words are the forms that it was written from.
part of loose

// The forms, with a space at each end and between them.
spec fn spaced(forms: [List<u8>]) -> [u8] {
  claim result.size > 0 and result[0] == ' ' and result[result.size - 1] == ' '

  last = forms.last() else return [' ']
  spaced(forms[..forms.size - 1]) + last + [' ']
}

spec fn has_no_white(form: [u8]) -> Bool {
  every at in 0..form.size { not words.is_white(form, at) }
}

spec fn has_only_spaces(text: [u8]) -> Bool {
  every at in 0..text.size { not words.is_white(text, at) or text[at] == ' ' }
}

proof fn reads_back(forms: [List<u8>]) {
  require every form in forms { form.size > 0 and has_no_white(form) }
  claim words.words_of(spaced(forms)) == forms

  splits_at_spaces(forms)
  prove words.blanked(spaced(forms)) == spaced(forms)
}

proof fn splits_at_spaces(forms: [List<u8>]) {
  require every form in forms { form.size > 0 and has_no_white(form) }
  claim has_only_spaces(spaced(forms)) and words.words_in(spaced(forms)) == forms

  text = spaced(forms)
  if forms.last() is some(last) {
    before = spaced(forms[..forms.size - 1])
    splits_at_spaces(forms[..forms.size - 1])
    adds_no_white(before, last)
    prove text[..before.size] == before and text[before.size..text.size - 1] == last
    words.passes_word(text, 0, before.size, text.size - 1)
    words.skips_spaces(text, 0, text.size - 1, text.size)
  } else {
    words.no_words(text, 0, 1)
  }
}

proof fn adds_no_white(text: [u8], form: [u8]) {
  require text.last() == ' ', has_only_spaces(text), has_no_white(form)
  claim has_only_spaces(text + form + [' ']) and words.is_word(form + ['a'])

  joined = text + form + [' ']
  prove every at in 0..text.size { words.is_white(joined, at) == words.is_white(text, at) }
  prove every at in 0..form.size {
    words.is_white(joined, text.size + at) == words.is_white(form, at)
  }
}
