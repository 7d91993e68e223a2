// Turns drawn numbers and marked sentences into a test's input.

pub fn pick<T: Copy>(choices: [T], number: u8) -> T { choices[Int(number) % choices.size] }

// A text with one of the fragments for each number.
pub fn strung_together(fragments: [Text], numbers: [u8]) -> Text {
  numbers.map(number => pick(fragments, number)).join("")
}

// What comes before, inside and after the brackets in "We sail [tomorrow] at ten".
pub fn split_at_brackets(text: Str) -> (Text, Text, Text) {
  (before, some(rest)) = text.cut('[') else panic("it has brackets")
  (inside, some(after)) = rest.cut(']') else panic("it has brackets")
  (before, inside, after)
}
