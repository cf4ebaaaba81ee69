// Tells a key, which explains the chart's marks, from a row that's named like one.
import ./glyphs
import ./source { Line }

const captions: List<Text> = ["key", "the key", "legend"]
const emphasis = ascii_set("*_")

pub type Verdict =
  | key               // The caption is alone, or has a sample next, as in "Key:  ### land".
  | key_or_task       // A word follows the caption, so "Key: piles  ~~~" may be meant as a task.
  | key_once_redrawn  // It's a row for now, but "Key    |" would be a key if its line moved away.
  | not_a_key         // This includes a task that's called Key, as in "Key    :::###".

pub fn judge(line: Line, margin: Int) -> Verdict {
  (label, plot) = line.split_at(margin)
  (before_colon, after_colon) = line.text.cut(':')
  if is_caption(before_colon) and not is_task_called_key(label, plot) {
    rest = (after_colon else "").trim_chars(emphasis).trim_start()
    has_word_next = rest.chars.first() is some(next) and not glyphs.is_mark_or_shade(next)
    return if has_word_next { :key_or_task } else { :key }
  }

  // A redraw may leave a task with only its name and a mark, or a section with only its name.
  would_be_key = match plot.chars.first_where(glyphs.is_mark) {
    some(mark) => closes_caption(label, "{mark}")
    none => is_caption(label)
  }

  if would_be_key { :key_once_redrawn } else { :not_a_key }
}

// It may be a Markdown title, bold or italic. The marks that close it may be beyond its colon.
fn is_caption(text: Str) -> Bool {
  var caption = text.trim()
  if caption.starts_with("#") { caption = caption.trim_chars("#").trim() }
  if caption.starts_with("*") or caption.starts_with("_") { caption = caption.trim_chars(emphasis) }
  captions.any(known => caption.equals_no_case_ascii(known))
}

// Returns true if marks in the first week could be the last ones of a caption, as in ## Key ##.
fn closes_caption(label: Str, marks: Str) -> Bool {
  not label.ends_with("  ") and is_caption(label + marks)
}

// A colon under the weeks is shading, unless it stands alone before a key's samples and words.
fn is_task_called_key(label: Str, plot: Str) -> Bool {
  if not is_caption(label) or not label.ends_with(" ") { return false }
  if plot.starts_with("#") and closes_caption(label, plot) { return false }

  chars = plot.char_list()
  first_word = chars.find_where(char => glyphs.role(char) is none)
  chars[..first_word else chars.size].any(glyphs.is_mark)
    and not (first_word is not none and plot.trim_start().starts_with(": "))
}
