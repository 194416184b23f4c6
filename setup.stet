// Decides which types and options are refused, before any row is written.

import ./copy_text { Marker }
import ./demands { Digits }
import ./options { RangeQuoting, Rules }
import ./quoting { Quoter, Quoting }

// PostgreSQL's limits.
pub const max_dimensions = 6
const max_precision = 1000

pub type SetupError =
  | ambiguous_array_rules
  | ambiguous_record_rules
  | ambiguous_range_rules
  | too_many_dimensions
  | invalid_text_limit
  | invalid_precision
  | invalid_scale
  | no_labels
  | repeated_label
  | nul_in_label
  | invalid_missing_marker
  | non_ascii_also_quoted

SetupError is Shown {
  fn text(self) -> Text {
    match self {
      :too_many_dimensions => "an array can't have more than {max_dimensions} dimensions"
      :ambiguous_array_rules => "the quoting rules for arrays are ambiguous"
      :ambiguous_record_rules => "the quoting rules for records are ambiguous"
      :ambiguous_range_rules => "the quoting rules for ranges are ambiguous"
      :invalid_text_limit => "a limit on text has to be at least 1 character"
      :invalid_precision => "a numeric has to have from 1 to {max_precision} digits"
      :invalid_scale => "a numeric can have from none to all of its digits after the point"
      :no_labels => "an enum has to have a label"
      :repeated_label => "an enum can't have the same label twice"
      :nul_in_label => "an enum's label can't contain a NUL character"
      :invalid_missing_marker =>
        `missing_marker has to be \N, or have no backslash, tab, line break or NUL`
      :non_ascii_also_quoted => "also_quoted takes only ASCII characters"
    }
  }
}

pub fn marker_for(text: Str) -> Marker fails SetupError {
  Marker.new(text) else fail :invalid_missing_marker
}

// An array's separator is given here, since its elements' type may have one of its own.
pub type Container = array(separator: Ascii) | record | range

// Every check on quoting rules starts here. Only those of this kind of container are looked at.
pub fn quoter_for(container: Container, rules: Rules) -> Quoter fails SetupError {
  used = quoting_for(container, rules)
  if not used.also_quoted.is_ascii() { fail :non_ascii_also_quoted }

  match container {
    // With no word for it, an array of one missing element would look like an empty array.
    :array(_) => if is_ambiguous(used) or used.missing.is_empty() { fail :ambiguous_array_rules }
    :record => if is_ambiguous(used) { fail :ambiguous_record_rules }
    :range => if is_ambiguous_range(used, rules.range) { fail :ambiguous_range_rules }
  }

  Quoter.new(used)
}

fn quoting_for(container: Container, rules: Rules) -> Quoting {
  match container {
    :array(separator) => Quoting { ..rules.array, separator }
    :record => rules.record
    :range => {
      var bounds = copy rules.range.bounds
      bounds.also_quoted.push(rules.range.open_exclusive)
      bounds.also_quoted.push(rules.range.close_exclusive)
      bounds
    }
  }
}

// Whether a reader could take one thing for another.
fn is_ambiguous(rules: Quoting) -> Bool {
  not rules.is_word(rules.missing) or not are_distinct_marks(rules.marks())
}

// A range has two more marks than its bounds' rules, and one more word.
fn is_ambiguous_range(bounds: Quoting, range: RangeQuoting) -> Bool {
  is_ambiguous(bounds)
    or not are_distinct_marks(bounds.marks() + [range.open_exclusive, range.close_exclusive])
    or range.empty.is_empty()
    or not bounds.is_word(range.empty)
}

fn are_distinct_marks(marks: [u8]) -> Bool {
  marks.all(mark => mark != 0 and marks.count(other => other == mark) == 1)
}

pub fn check_dimensions(dimensions: Int) fails SetupError {
  if dimensions > max_dimensions { fail :too_many_dimensions }
}

pub fn text_limit(limit: Int) -> Int fails SetupError {
  if limit < 1 { fail :invalid_text_limit }
  limit
}

pub fn digit_limits(precision: Int, scale: Int) -> Digits fails SetupError {
  if not (1 <= precision <= max_precision) { fail :invalid_precision }
  if not (0 <= scale <= precision) { fail :invalid_scale }
  Digits { before: precision - scale, after: scale }
}

// A Set keeps the labels' order, and finds one quickly however many there are.
pub fn label_set(labels: [Text]) -> Set<Text> fails SetupError {
  claim if succeeds { result.keys() == labels and are_labels(labels) }

  if labels.is_empty() { fail :no_labels }
  if labels.any(label => label.has(0)) { fail :nul_in_label }
  set = Set.of(labels)
  if set.size != labels.size { fail :repeated_label }
  set
}

pub spec fn are_labels(labels: [Text]) -> Bool {
  labels.size > 0 and every i, label in labels {
    not label.has(0) and every j in 0..i { labels[j] != label }
  }
}
