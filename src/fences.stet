// The Markdown fences that may set a chart apart from the text around it.
import ./source { Line }

pub type Fence = backticks | tildes

pub fn has_backticks(line: Line) -> Bool { line.text.trim_start().starts_with("```") }

pub fn has_tildes(line: Line) -> Bool { line.text.starts_with("~~~") }

// More than three tildes are an underline or a wavy rule, and open nothing.
fn opened_by(line: Line) -> Fence? {
  if has_backticks(line) { return :backticks }
  if has_tildes(line) and line.text.count("~") == 3 { :tildes } else { none }
}

pub fn closes(line: Line, fence: Fence) -> Bool {
  match fence {
    :backticks => has_backticks(line)
    :tildes => has_tildes(line) and line.text.trim_chars("~").is_blank()
  }
}

// Returns the fence that's open after a line, given the one that was open before it.
fn next_open(open: Fence?, line: Line) -> Fence? {
  fence = open else return opened_by(line)
  if closes(line, fence) { none } else { fence }
}

// Returns the fence that's still open after these lines.
pub fn open_after(lines: [Line]) -> Fence? {
  var open: Fence? = none
  for line in lines { open = next_open(open, line) }
  open
}

// Says of each line whether it's a fence. Tildes that are never closed may be a wavy rule.
pub fn flags(lines: [Line]) -> List<Bool> {
  var is_fence = lines.map(has_backticks), open: Fence? = none, opened_at = 0
  for at, line in lines {
    if open is none { opened_at = at }
    open = next_open(open, line)
    if open is none and opened_at < at {
      is_fence[opened_at] = true
      is_fence[at] = true
    }
  }

  is_fence
}
