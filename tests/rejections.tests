import bulkload { Problem, Type }
import random
import ./helpers/model { digits_needed, fits, without_required }
import ./helpers/reader { Tree }
import ./helpers/samples
import ./helpers/shapes { one_column }
import ./helpers/streaming { stream }

// A value inside a row. `parent` is the container that it's directly in.
data Place { declared: Type, tree: Tree, parent: Tree = :missing }

// A step is an index, the name of a field, "lower" or "upper".
fn Place.inside(self, step: Str) -> Place? {
  (declared, tree) = match (without_required(@declared), @tree) {
    (:array(element), :array(items)) => (element, items[try step.to_int()])
    (:record(fields), :record(found)) => {
      index = try fields.find_where(field => field.name == step)
      (fields[index].type, found[index])
    }
    (:range(bound), :range(span)) if step == "lower" => (bound, span.lower)
    (:range(bound), :range(span)) if step == "upper" => (bound, span.upper)
    else => return none
  }

  Place { declared, tree, parent: @tree }
}

fn Place.has(self, problem: Problem) -> Bool {
  is_wrong = not fits(@declared, @tree)
  bare = without_required(@declared)
  match problem {
    :wrong_type(kinds) => is_wrong and kinds.expected != kinds.found
    :wrong_field_count(counts) => is_wrong
      and bare is :record(fields)
      and @tree is :record(found)
      and (fields.size, found.size) == (counts.expected, counts.found)
    :ragged_array => bare is :array(_) and @parent is :array(_) and @tree is :missing | :array(_)
    :empty_inner_array => @tree is :array(items) and items.all(item => item == :array([]))
    :missing_bound => @parent is :range(_) and @tree is :missing
    :reversed_range => is_wrong and @tree is :range(_)
    :out_of_range => is_wrong and @tree is :leaf(:int(_) | :date(_) | :timestamp(_)) | :range(_)
    :nul_in_text => @tree is :leaf(:text(text)) and text.has(0)
    :too_large(_) | :would_be_missing => false
    :missing_required => is_wrong
      and @tree is :missing
      and @parent is not :range(_)
      and not (bare is :array(_) and @parent is :array(_))
    :text_too_long(limit) => is_wrong and bare == :limited_text(limit)
    :number_too_large(limit) => bare is :limited_numeric(p, s)
      and @tree is :leaf(:decimal(units, places))
      and digits_needed(units, places).0 > limit
      and limit == p - s
    :would_be_rounded(limit) => bare is :limited_numeric(_, s)
      and @tree is :leaf(:decimal(units, places))
      and digits_needed(units, places).1 > limit
      and limit == s
    :unknown_label => is_wrong and bare is :enum(_)
    :invalid_uuid => is_wrong and bare is :uuid
    :invalid_json(_) => is_wrong and bare is :json
  }
}

test "a rejection's path leads to a value that has its problem" (seed: u32) {
  var rng = random.new(seed)
  columns = one_column(samples.any_type(edit rng, 4))
  trees = List.filled_by(50, _ => samples.any_tree(edit rng, columns[0].type))
  for rejection in stream(columns, trees.map(tree => [samples.value_of(tree)])).rejections {
    var place = Place { declared: :record(columns), tree: :record([trees[rejection.source]]) }
    for step in rejection.path.replace("]", "").replace("[", ".").split('.') {
      place = place.inside(step) else panic("{rejection.path} leads nowhere")
    }

    expect place.has(rejection.problem)
  }
}
