// Words that float over the cave, on a backing that's no larger than each of their lines.
pub view Caption(text: Str) {
  if not text.is_empty() { <span class="caption">{text}</span> }
}
