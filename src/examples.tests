// Short ways to write the values that several modules' tests need.
import ./plan { Calculation, Draft, Name, Sensor }

fn names(text: Str) -> List<Name> { text.words().map(word => Name(word)) }

pub fn calculation(name: Str, inputs: Str, outputs: Str) -> Calculation {
  Calculation { name, run: name, inputs: names(inputs), outputs: names(outputs) }
}

pub fn draft(sensors: Str, helpers: [Calculation]) -> Draft {
  Draft { sensors: names(sensors).map(name => Sensor { name }), helpers }
}
