// Words that may wrap, but never between a figure and its unit.
import ../rules/phrases { phrases }

pub view Prose(words: Str) {
  for i, phrase in phrases(words) key i {
    if i > 0 { " " }
    if phrase.has(' ') { <span class="figure">{phrase}</span> } else { "{phrase}" }
  }
}
