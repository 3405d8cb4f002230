// Why a plan can't be worked out. A change or a file that has one of these is refused.
import ./units { Diameter }

pub type PlanError =
  | repeated_name(Text)
  | same_place(Text, Text)
  | unknown_name(Text)
  | leaves_outlet(Text)
  | circle(Text)
  | unknown_size(Text, Diameter)
  | size_without_pipe(Text)

pub fn PlanError.message(self) -> Text {
  match self {
    :repeated_name(name) => "Two structures can't both be called {name}."
    :same_place(first, second) => "{first} and {second} can't stand in the same place."
    :unknown_name(name) => "A pipe leads to {name}, which isn't on the plan."
    :leaves_outlet(name) => "No pipe can leave the outlet {name}."
    :circle(name) => "The water from {name} would run in a circle."
    :unknown_size(name, size) =>
      "The pipe from {name} is set to {size} mm, which isn't in the table."
    :size_without_pipe(name) => "A pipe size is set at {name}, which no pipe leaves."
  }
}
