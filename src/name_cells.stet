// Keeps a spreadsheet from turning a link's name into a date or a time.
import csv

// :words marks 3-12 with a ', but not MAR12 or 1 PM. :codes marks any name that has a digit, and
// Excel shows the mark, so that's only for the names that need it.
pub fn format_for(name: Str) -> csv.ColumnFormat {
  if has_only_date_words(name.lower_ascii()) { :codes } else { :words }
}

const non_letters = ascii_set_where(c => c is not 'a'..='z')

fn has_only_date_words(name: Str) -> Bool {
  words = name.split_in(non_letters).filter(word => not word.is_empty())
  first = words.first() else return false

  // A time's letters come after its digits, so A1 isn't one.
  (is_month(first) or not name.starts_with(first))
    and words.all(word => is_month(word) or time_words.has(word))
}

const months: List<Text> = [
  "january", "february", "march", "april", "may", "june", "july", "august", "september", "october",
  "november", "december",
]

fn is_month(word: Str) -> Bool {
  word.size >= 3 and months.any(month => month.starts_with(word))
}

// The t is the one in 2027-03-12T10:00.
const time_words: List<Text> = ["am", "pm", "a", "p", "t"]
