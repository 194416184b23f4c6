// Makes nested types, and awkward values for them.
import bulkload { Bound, Field, Type, Value }
import random { Rng }
import ./reader { Span, Tree }

const pieces: List<Text> = [
  "NULL",
  "null",
  "nil",
  "empty",
  `\N`,
  `\.`,
  "\n\\.\n",
  `\`,
  `"`,
  "'",
  "^",
  ",",
  ";",
  "|",
  "\{",
  "}",
  "(",
  ")",
  "[",
  "]",
  "<",
  ">",
  " ",
  "\t",
  "\n",
  "\r",
  "\u{b}",
  "\u{c}",
  "a",
  "N",
  ".",
  "é",
  "😀",
]

pub fn any_type(edit rng: Rng, depth: Int) -> Type {
  if depth == 0 { return :text }
  match rng.below(6) {
    0 => :text
    1 | 2 => :array(any_type(edit rng, depth - 1))
    3 => :range(any_type(edit rng, depth - 1))
    else => :record(List.filled_by(1 + rng.below(3), i => Field {
      name: "f{i}",
      type: any_type(edit rng, depth - 1),
    }))
  }
}

// About one part in 40 is made without regard to its type.
pub fn any_tree(edit rng: Rng, declared: Type) -> Tree {
  if rng.below(40) == 0 { return any_tree(edit rng, any_type(edit rng, 2)) }
  if rng.below(7) == 0 { return :missing }
  match declared {
    :array(element) => any_array(edit rng, element, List.filled_by(6, _ => rng.below(4)))
    :record(fields) => :record(fields.map(field => any_tree(edit rng, field.type)))
    :range(_) if rng.below(6) == 0 => :empty
    :range(bound) => {
      lower = any_tree(edit rng, bound)
      upper = any_tree(edit rng, bound)
      has_lower = lower != :missing and rng.below(2) == 0
      has_upper = upper != :missing and rng.below(2) == 0
      :range(Span { has_lower, lower, upper, has_upper })
    }
    else => :leaf(List.filled_by(rng.below(3), _ => pieces[rng.below(pieces.size)]).join(""))
  }
}

fn any_array(edit rng: Rng, element: Type, sizes: [Int]) -> Tree {
  size = if rng.below(12) == 0 { rng.below(3) } else { sizes[0] }
  :array(List.filled_by(size, _ => {
    if element is :array(inner) and rng.below(40) > 0 {
      any_array(edit rng, inner, sizes[1..])
    } else {
      any_tree(edit rng, element)
    }
  }))
}

pub fn value_of(tree: Tree) -> Value {
  match tree {
    :missing => :missing
    :leaf(text) => :text(text)
    :array(items) => :array(items.map(value_of))
    :record(fields) => :record(fields.map(value_of))
    :range(span) =>
      :range(bound_of(span.lower, span.has_lower), bound_of(span.upper, span.has_upper))
    :empty => :empty_range
  }
}

fn bound_of(tree: Tree, is_included: Bool) -> Bound {
  if tree is :missing { return :unbounded }
  if is_included { :inclusive(value_of(tree)) } else { :exclusive(value_of(tree)) }
}
