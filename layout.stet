// Checks the caller's types and quoting rules once, and joins them into what the encoder follows.

import ./quoting { Quoter, Quoting }
import ./values { Field, Type }

// The quoting rules for each kind of container.
pub data Rules { record: Quoting }

pub const postgres = Rules {
  record: Quoting { open: '(', close: ')', doubles_quotes: true, missing: "" },
}

pub type SetupError = ambiguous_record_rules

SetupError is Shown {
  fn text(self) -> Text {
    match self {
      :ambiguous_record_rules => "the quoting rules for records are ambiguous"
    }
  }
}

pub type Layout = scalar(Type) | record(RecordLayout)
pub data FieldLayout { name: Text, layout: Layout }
pub data RecordLayout { fields: List<FieldLayout>, quoter: Quoter }

pub fn of_fields(fields: [Field], rules: Rules) -> List<FieldLayout> fails SetupError {
  fields.map(field => FieldLayout { name: field.name, layout: of_type(field.type, rules) })
}

pub fn of_type(declared: Type, rules: Rules) -> Layout fails SetupError {
  match declared {
    :record(fields) => {
      quoter = Quoter.new(rules.record) else fail :ambiguous_record_rules
      :record(RecordLayout { fields: of_fields(fields, rules), quoter })
    }
    else => :scalar(declared)
  }
}
