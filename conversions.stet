// Turns ordinary Stet values into Values, so that callers needn't spell out each list and optional.

import time
import type_parts { Optional }
import ./values { Value }

// A caller's own type meets this by returning a `:record`, or whatever else it's stored as.
pub trait ToValue { to_value(self) -> Value }

pub Text is ToValue {
  fn to_value(self) -> Value { :text(self) }
}

pub Str is ToValue {
  fn to_value(self) -> Value { :text(self) }
}

pub Bool is ToValue {
  fn to_value(self) -> Value { :boolean(self) }
}

pub Int is ToValue {
  fn to_value(self) -> Value { :int(self) }
}

pub F64 is ToValue {
  fn to_value(self) -> Value { :float(self) }
}

pub time.Date is ToValue {
  fn to_value(self) -> Value { :date(self) }
}

pub Moment is ToValue {
  fn to_value(self) -> Value { :timestamp(self) }
}

pub List<T: ToValue> is ToValue {
  fn to_value(self) -> Value { :array(@map(item => item.to_value())) }
}

pub Optional<T: ToValue> is ToValue {
  fn to_value(self) -> Value {
    if self is some(present) { present.to_value() } else { :missing }
  }
}
