// Finding pieces by what someone has typed.
import text_search

// Each of a piece's `tags` names it in full, and `text` is all that a search looks through.
pub data Target { tags: List<Text>, text: Text }

// Gives those that have just the typed tag, and then the first `most` others that mention it. So
// WH-1 isn't crowded out by WH-100 to WH-199.
pub fn best_matches<T: Copy>(
  candidates: [T],
  typed: Str,
  most: Size,
  target_of: fn(T) -> Target,
) -> List<T> {
  claim every candidate in candidates {
    every tag in target_of(candidate).tags {
      if text_search.fold(tag) == text_search.fold(typed.trim()) {
        any found in result { identical(found, candidate) }
      }
    }
  }

  wanted = text_search.fold(typed.trim())
  tagged = candidates.filter(it => has_tag(target_of(it), wanted))
  var others = candidates.filter(it => {
    target = target_of(it)
    not has_tag(target, wanted) and text_search.fold(target.text).contains(wanted)
  })

  others.truncate(most)
  tagged + others
}

fn has_tag(target: Target, wanted: Str) -> Bool {
  claim result == any tag in target.tags { text_search.fold(tag) == wanted }

  target.tags.any(tag => text_search.fold(tag) == wanted)
}
