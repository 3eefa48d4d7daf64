import ./samples { all_words }
import ./words { is_short, numbered_word, pack }

test "a word is short just when its text is, whether it's packed or numbered" {
  for text in all_words("abcdefghijklmnopqrstuvwxyzбяγ1王\u{947}", 3) + all_words("abjб", 5) {
    expect is_short(pack(text) else numbered_word(text, u32.max_value())) == is_short_text(text)
  }
}
