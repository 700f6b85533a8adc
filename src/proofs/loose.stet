// Why a regular text's words are the forms that it was written from, and lead back to the written
// words.
part of loose

// The forms, with a space at each end and between them.
spec fn spaced(forms: [List<u8>]) -> [u8] {
  claim result.size > 0 and result[0] == ' ' and result[result.size - 1] == ' '

  last = forms.last() else return [' ']
  spaced(forms[..forms.size - 1]) + last + [' ']
}

spec fn has_no_white(form: [u8]) -> Bool {
  every at in 0..form.size { not words.is_white(form, at) }
}

spec fn has_only_spaces(text: [u8]) -> Bool {
  every at in 0..text.size { not words.is_white(text, at) or text[at] == ' ' }
}

proof fn reads_back(forms: [List<u8>]) {
  require every form in forms { form.size > 0 and has_no_white(form) }
  claim words.words_of(spaced(forms)) == forms

  splits_at_spaces(forms)
}

proof fn splits_at_spaces(forms: [List<u8>]) {
  require every form in forms { form.size > 0 and has_no_white(form) }
  claim has_only_spaces(spaced(forms)) and words.words_in(spaced(forms)) == forms

  text = spaced(forms)
  if forms.last() is some(last) {
    before = spaced(forms[..forms.size - 1])
    splits_at_spaces(forms[..forms.size - 1])
    adds_no_white(before, last)
    words.passes_word(text, 0, before.size, text.size - 1)
    words.skips_spaces(text, 0, text.size - 1, text.size)
  }
}

proof fn adds_no_white(text: [u8], form: [u8]) {
  require text.last() == ' ', has_only_spaces(text), form.size > 0, has_no_white(form)
  claim has_only_spaces(text + form + [' ']) and words.is_word(form)
}

// Whether these are the places of all the words that aren't marks.
spec fn are_places(rules: Spelling, text: [List<u8>], places: [Int]) -> Bool {
  places.size == forms_of(rules, text).size and every k, place in places {
    0 <= place < text.size
      and forms_of(rules, text[..place]).size == k
      and forms_of(rules, text[..place + 1]).size == k + 1
  }
}

proof fn forms_split(rules: Spelling, text: [List<u8>], at: Int, end: Int) {
  require 0 <= at <= end <= text.size
  decreases end
  claim forms_of(rules, text[..end]) == forms_of(rules, text[..at]) + forms_of(rules, text[at..end])

  if at < end { forms_split(rules, text, at, end - 1) }
}

// The written words from one regular word to another have just the forms between those.
proof fn span_has_forms(rules: Spelling, text: [List<u8>], places: [Int], start: Int, end: Int) {
  require are_places(rules, text, places), 0 <= start < end <= places.size

  (first, last) = (places[start], places[end - 1] + 1)
  claim 0 <= first < last <= text.size
    and forms_of(rules, text[first..last]) == forms_of(rules, text)[start..end]

  if last <= first {
    forms_split(rules, text, last, first)
  } else {
    forms_split(rules, text, first, last)
  }

  forms_split(rules, text, last, text.size)
}
