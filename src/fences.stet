// The Markdown fences that may set a chart apart from the text around it.
import ./source { Line }

pub type Fence = backticks | tildes

pub fn has_backticks(line: Line) -> Bool { line.text.trim_start().starts_with("```") }

pub fn has_tildes(line: Line) -> Bool { line.text.starts_with("~~~") }

// More than three tildes are an underline or a wavy rule, and open nothing.
fn opened_by(line: Line) -> Fence? {
  if has_backticks(line) { return :backticks }
  if has_tildes(line) and line.text.count("~") == 3 { :tildes } else { none }
}

pub fn closes(line: Line, fence: Fence) -> Bool {
  match fence {
    :backticks => has_backticks(line)
    :tildes => has_tildes(line) and line.text.trim_chars("~").is_blank()
  }
}

// Returns the fence that's still open after these lines.
pub fn open_after(lines: [Line]) -> Fence? {
  var open: Fence? = none
  for line in lines {
    match open {
      none => open = opened_by(line)
      some(fence) => if closes(line, fence) { open = none }
    }
  }

  open
}
