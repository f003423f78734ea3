// Terms for claims about a text's letters, which are all its characters that aren't ignored.
import ./font { Font }

pub spec fn letters_of(draft: Font, text: [Char]) -> [Char] {
  text.filter(character => not draft.ignored.has(character))
}

pub spec fn ends_in_letter(draft: Font, text: [Char]) -> Bool {
  text.last() is some(last) and not draft.ignored.has(last)
}

// How many characters it takes, from the start of the text, to have this many letters.
pub spec fn span(draft: Font, text: [Char], count: Int) -> Int {
  claim 0 <= result <= text.size
  claim if text.all(character => not draft.ignored.has(character)) {
    result == count.clamp(0, text.size)
  }

  decreases text.size

  if count <= 0 or text.is_empty() { return 0 }
  1 + span(draft, text[1..], if draft.ignored.has(text[0]) { count } else { count - 1 })
}

pub proof fn span_cuts(draft: Font, text: [Char], count: Int) {
  require 0 <= count <= letters_of(draft, text).size

  spec end = span(draft, text, count)
  claim letters_of(draft, text[..end]) == letters_of(draft, text)[..count]
  claim letters_of(draft, text[end..]) == letters_of(draft, text)[count..]
  claim count == 0 or ends_in_letter(draft, text[..end])

  decreases text.size

  if count > 0 {
    span_cuts(draft, text[1..], if draft.ignored.has(text[0]) { count } else { count - 1 })
  }
}

pub proof fn span_of_both(draft: Font, head: [Char], tail: [Char], count: Int) {
  spec in_head = letters_of(draft, head).size
  claim span(draft, head + tail, count)
    == if count <= in_head {
      span(draft, head, count)
    } else {
      head.size + span(draft, tail, count - in_head)
    }

  decreases head.size

  if count > 0 and not head.is_empty() {
    span_of_both(draft, head[1..], tail, if draft.ignored.has(head[0]) { count } else { count - 1 })
  }
}
