// A Python string, whose items are its characters.
import unicode
import ./digest { Digest }

// It keeps what would otherwise take a pass over its text at each turn of a loop, and at each fork.
pub type Chars {
  pub readonly text: Text,
  pub readonly digest: Digest,
  starts: List<u32>,  // where each character begins. It's empty if each is one byte.
}

pub Chars is Equal

pub fn Chars.new(take text: Text) -> Chars {
  var starts = List<u32>()
  if not text.bytes.is_ascii() {
    for (at, _) in unicode.char_indices(text) { starts.push(u32(at)) }
  }

  Chars { digest: digest.of_text(text), starts, text }
}

pub fn Chars.count(self) -> Size {
  if @starts.is_empty() { @text.size } else { @starts.size }
}

pub fn Chars.at(self, index: Int) -> Str { @text[@offset(index)..@offset(index + 1)] }

fn Chars.offset(self, index: Int) -> Int {
  if @starts.is_empty() {
    index
  } else if index == @starts.size {
    @text.size
  } else {
    @starts[index]
  }
}
