// One line of a description, which is read a word at a time.
import scan

// What's wrong with a description. It has no line if it's about the file as a whole.
pub data Mistake { line: Int?, message: Text }

data Word { text: Text, is_quoted: Bool }

pub type Line { pub readonly number: Int, words: List<Word>, at: Size = 0 }

const blanks = ascii_set(" \t")

// A word may be in double quotes. A # starts a comment at the start of a line or as a word by
// itself, so that #8a3324 can be a color.
pub fn Line.split(number: Int, text: Str) -> Line {
  var line = Line { number, words: [] }, scanner = scan.new(text)
  loop {
    scanner.skip_while(blanks)
    if scanner.is_at_end() { return line }

    if scanner.eat("\"") {
      line.words.push(Word { text: scanner.eat_until('"'), is_quoted: true })
      if not scanner.eat("\"") { fail line.mistake("a closing quote is missing") }
    } else {
      word = scanner.eat_until_one_of(blanks)
      if word == "#" or (line.words.is_empty() and word.starts_with("#")) { return line }
      line.words.push(Word { text: word, is_quoted: false })
    }
  }
}

pub fn Line.mistake(self, message: Str) -> Mistake { Mistake { line: @number, message } }

pub fn Line.is_finished(self) -> Bool { @at >= @words.size }

pub fn Line.finish(self) {
  if @words.get(@at) is some(extra) { fail @mistake("didn't expect '{extra.text}'") }
}

// Skips the next word if it's this one.
pub fn Line.eat(edit self, keyword: Str) -> Bool {
  found = @words.get(@at) is some(word) and word.text == keyword
  if found { @at += 1 }
  found
}

// Reads the next word by `parse`. `wanted` describes it, in case it's missing or wrong.
pub fn Line.read<T: Owned>(edit self, wanted: Str, parse: fn(Str) -> T?) -> T {
  word = @words.get(@at) else fail @mistake("expected {wanted}, but the line ended")
  value = parse(word.text) else fail @mistake("expected {wanted}, but found '{word.text}'")
  @at += 1
  value
}

pub fn Line.word(edit self, wanted: Str) -> Text { @read<Text>(wanted, word => word) }

// Reads the next word, which has to be in quotes.
pub fn Line.quoted(edit self, wanted: Str) -> Text {
  if @words.get(@at) is some(word) and not word.is_quoted {
    fail @mistake("{wanted} needs quotes, but found '{word.text}'")
  }

  @word(wanted)
}

pub fn Line.whole_number(edit self, wanted: Str, low: Int, high: Int) -> Int {
  @read<Int>("{wanted} from {low} to {high}", word => {
    number = try word.to_int()
    if low <= number <= high { number } else { none }
  })
}

pub fn Line.decimal(edit self, wanted: Str, low: F32, high: F32) -> F32 {
  @read<F32>("{wanted} from {low} to {high}", word => {
    number = try word.to_f32()
    if low <= number <= high { number } else { none }
  })
}

expect Line.split(1, " paint\t\"a b\" #102030 # red").words.map(word => word.text)
  == ["paint", "a b", "#102030"]

expect Line.split(1, "#note").is_finished()
expect Line.split(3, "plate \"a") fails Mistake { line: 3, message: "a closing quote is missing" }
