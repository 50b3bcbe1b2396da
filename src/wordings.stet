// The license texts of one notices file, where texts that differ only in spacing count as one.

pub type Wordings {
  pub readonly texts: List<Text> = [],  // Each is spaced as it was when it was first added.
  by_words: Map<List<Text>, Size> = Map(),

  // Most components repeat a text exactly, and this saves splitting it into words again.
  by_text: Map<Text, Size> = Map(),
}
  // No wording is here twice.
  claim every i in 0..@texts.size {
    every j in 0..i { not same_words(@texts[i], @texts[j]) }
  }

  claim every words, at in @by_words { at < @texts.size and words == @texts[at].word_list() }
  claim every text in @texts {
    any words, _ in @by_words { words == text.word_list() }
  }
  claim every text, at in @by_text { at < @texts.size and same_words(text, @texts[at]) }

// Words are what lies between spaces, tabs, line breaks and form feeds.
pub spec fn same_words(a: Str, b: Str) -> Bool { a.word_list() == b.word_list() }

pub fn Wordings.new() -> Wordings { Wordings {} }

// Returns the position of this text's wording in `texts`, and adds it if it's new.
pub fn Wordings.add(edit self, text: Str) -> Size {
  claim result < @texts.size and same_words(@texts[result], text)
  claim @texts == old @texts or (@texts == old @texts + [text] and result == old @texts.size)

  if @by_text.get(text) is some(known) { return known }

  words: List<Text> = text.words().list().map(word => copy word)
  at = @by_words.get(words) else @texts.size
  if at == @texts.size {
    @texts.push(text)
    @by_words[words] = at
  }

  @by_text[text] = at
  at
}
