// The forms in which levels, flows and sizes are entered.
import ./document { Document }
import ./editing { Item, SizeInUse }
import ./geometry { Coordinate, Point, Segment }
import ./network { Kind, Structure }
import ./plan { Main, Plan, Spot, Street }
import ./size_table { PipeSize, TableError }
import ./units { Diameter, Flow, Gap, Level, LitresPerSecond, Metres, Percent, Slope }
import ./wording { or_none, yes_or_no }
import ./plan_error { PlanError }

const a_level = "a level from -10000 to 10000, with up to 3 decimals"
const a_gap = "from 0 to 100 m, with up to 3 decimals"
const a_flow = "from 0 to 10000000 L/s, with up to 1 decimal"
const a_coordinate = "whole metres from -100000 to 100000"

pub table Question | title: Str           | wanted: Str {
  called           | "Name"               | "a name"
  ground           | "Ground level (m)"   | a_level
  invert           | "Outlet invert (m)"  | a_level
  top              | "Top of main (m)"    | a_level
  inflow           | "Inflow (L/s)"       | a_flow
  capacity         | "Capacity (L/s)"     | a_flow
  diameter         | "Diameter (mm)"      | "whole millimetres from 1 to 20000"
  pipe_size        | "Pipe size (mm)"     | "a diameter from the table, or auto"
  min_slope        | "Least slope (%)"    | "from 0.001 to 100, with up to 3 decimals"
  max_slope        | "Greatest slope (%)" | "from the least slope to 100, with up to 3 decimals, or none"
  cover            | "Soil cover (m)"     | a_gap
  clearance        | "Gap to mains (m)"   | a_gap
  uses_fall        | "Use the fall"       | "yes or no"
  max_depth        | "Greatest depth (m)" | "from 0 to 100 m, with up to 3 decimals, or none"
  east             | "East (m)"           | a_coordinate
  north            | "North (m)"          | a_coordinate
  to_east          | "To east (m)"        | a_coordinate
  to_north         | "To north (m)"       | a_coordinate
}

// A field keeps its `current` value unless something is typed. One that has none has to be filled.
pub data Field { question: Question, current: Text, typed: Text = "" }

pub fn Field.answer(self) -> Str {
  if @typed.is_blank() { @current } else { @typed.trim() }
}

// `size` holds a row of the table, or none for a new one.
pub type Subject = item(Item) | size(Size?) | rules

// `draft` is the plan that the answers go into. It already has the item, if that's a new one.
pub data Form {
  title: Text,
  subject: Subject,
  draft: Frozen<Plan>,
  fields: List<Field>,
  is_new_item: Bool = false,
  error: Text = "",
}

data BadAnswer { field: Field }

// A field that's still empty is only returned to.
fn BadAnswer.message(self) -> Text {
  asked = @field.question
  if @field.answer().is_empty() { "" } else { "{asked.title} has to be {asked.wanted}." }
}

// Why a form's answers won't do, and the question to go back to if it's one of them that's wrong.
pub data Refusal { message: Text, question: Question? = none }

fn field<T: Shown>(question: Question, current: T) -> Field {
  Field { question, current: "{current}" }
}

fn place_fields(at: Point) -> List<Field> { [field(:east, at.east), field(:north, at.north)] }

fn route_fields(route: Segment) -> List<Field> {
  place_fields(route.from) + [field(:to_east, route.to.east), field(:to_north, route.to.north)]
}

// Returns a form's title, the fields that come from the survey, and the others.
fn item_fields(plan: Plan, item: Item) -> (Text, List<Field>, List<Field>) {
  match item {
    :structure(index) | :pipe(index) => {
      structure = plan.structures[index]
      var surveyed: List<Field> = [field(:ground, structure.ground)]
      if structure.kind is :inlet(inflow) { surveyed.push(field(:inflow, inflow)) }
      if structure.kind is :outlet(invert) { surveyed.push(field(:invert, invert)) }
      var others = [field(:called, structure.name)] + place_fields(structure.at)
      if structure.drains_to is not none {
        others.push(field(:pipe_size, structure.pipe_size.map(size => "{size}") else "auto"))
      }

      (structure.kind.title(), surveyed, others)
    }
    :spot(index) => {
      spot = plan.spots[index]
      (
        "Spot level",
        [field(:ground, spot.ground)],
        [field(:called, spot.name)] + place_fields(spot.at),
      )
    }
    :main(index) => {
      main = plan.mains[index]
      surveyed: List<Field> = [field(:top, main.top), field(:diameter, main.diameter)]
      ("Water main", surveyed, [field(:called, main.name)] + route_fields(main.route))
    }
    :street(index) => {
      street = plan.streets[index]
      ("Street", [], [field(:called, street.name)] + route_fields(street.route))
    }
  }
}

// A new item has no figures to keep, so that a level is never made up.
pub fn Form.for_item(take plan: Plan, item: Item, is_new: Bool = false) -> Form {
  (title, surveyed, others) = item_fields(plan, item)
  first = if is_new { surveyed.map(each => field(each.question, "")) } else { surveyed }
  Form {
    title,
    subject: :item(item),
    draft: Frozen.of(plan),
    fields: first + others,
    is_new_item: is_new,
  }
}

pub fn Form.for_size(take plan: Plan, row: Size?) -> Form {
  fields: List<Field> = if row is some(index) {
    size = plan.sizes.rows[index]
    [
      field(:diameter, size.diameter),
      field(:capacity, size.capacity),
      field(:min_slope, size.min_slope),
      field(:max_slope, or_none(size.max_slope)),
    ]
  } else {
    [field(:diameter, ""), field(:capacity, ""), field(:min_slope, ""), field(:max_slope, "none")]
  }

  Form { title: "Pipe size", subject: :size(row), draft: Frozen.of(plan), fields }
}

pub fn Form.for_rules(take plan: Plan) -> Form {
  fields: List<Field> = [
    field(:cover, plan.cover),
    field(:clearance, plan.clearance),
    field(:uses_fall, yes_or_no(plan.uses_fall)),
    field(:max_depth, or_none(plan.max_depth)),
  ]
  Form { title: "Cover and clearance", subject: :rules, draft: Frozen.of(plan), fields }
}

pub fn Form.apply_to(self, edit document: Document) {
  document.change_to(@filled_in()) catch e {
    fail match e {
      BadAnswer(bad) => Refusal { message: bad.message(), question: bad.field.question }
      TableError(error) => Refusal { message: error.message }
      SizeInUse(error) => Refusal { message: error.message }
      PlanError(error) => Refusal { message: error.message() }
    }
  }
}

// Returns the plan with the answers in it, or fails at the first field that won't do.
fn Form.filled_in(self) -> Plan {
  var plan: Plan = @draft
  match @subject {
    :item(:structure(index) | :pipe(index)) => {
      editing.replace_structure(edit plan, index, @structure(plan.structures[index]))
    }
    :item(:spot(index)) => plan.spots[index] = @spot(plan.spots[index])
    :item(:main(index)) => {
      plan.mains[index] = Main {
        ..plan.mains[index],
        top: @level(:top),
        diameter: @diameter(),
        name: @name(),
        route: @route(),
      }
    }
    :item(:street(index)) => plan.streets[index] = Street { name: @name(), route: @route() }
    :size(row) => {
      size = @size()
      if row is some(index) {
        editing.change_size(edit plan, index, size)
      } else {
        plan.sizes.add(size)
      }
    }
    :rules => {
      (plan.cover, plan.clearance) = (@gap(:cover), @gap(:clearance))
      plan.uses_fall = @is_yes(:uses_fall)
      plan.max_depth = if @is_cleared(:max_depth) { none } else { @gap(:max_depth) }
    }
  }

  plan
}

fn Form.structure(self, before: Structure) -> Structure {
  ground = @level(:ground)
  kind: Kind = match before.kind {
    :inlet(_) => :inlet(@flow(:inflow))
    :manhole => :manhole
    :outlet(_) => :outlet(@level(:invert))
  }

  (name, at) = (@name(), @point(:east, :north))
  pipe_size = if before.drains_to is none { none } else { @pipe_size() }
  Structure { ..before, name, kind, at, ground, pipe_size }
}

fn Form.pipe_size(self) -> Diameter? {
  if @is_cleared(:pipe_size, word: "auto") { return none }
  @parsed(:pipe_size, text => @draft.sizes.with_diameter(try text.to_int())).diameter
}

// A new spot's place may be typed, so only now is it known whether it was placed on a pipe.
fn Form.spot(self, before: Spot) -> Spot {
  var spot = Spot { ..before, ground: @level(:ground), name: @name(), at: @point(:east, :north) }
  if @is_new_item { spot.needs_pipe = editing.is_by_a_pipe(@draft, spot.at) }
  spot
}

fn Form.size(self) -> PipeSize {
  (diameter, capacity, min_slope) = (@diameter(), @flow(:capacity), @slope(:min_slope))
  max_slope = if @is_cleared(:max_slope) {
    none
  } else {
    some(@slope(:max_slope, least: min_slope))
  }

  PipeSize { diameter, capacity, min_slope, max_slope }
}

fn Form.parsed<T: Owned>(self, question: Question, parse: fn(Str) -> T?) -> T {
  asked = @fields.first_where(each => each.question == question) else panic("the form asks this")
  parse(asked.answer()) else fail BadAnswer { field: asked }
}

fn Form.is_cleared(self, question: Question, word: Str = "none") -> Bool {
  @parsed(question, text => some(text.equals_no_case_ascii(word)))
}

fn Form.is_yes(self, question: Question) -> Bool {
  @parsed<Bool>(question, text => match text.lower_ascii() {
    "yes" => true
    "no" => false
    else => none
  })
}

fn Form.name(self) -> Text { @parsed<Text>(:called, text => some(copy text)) }

fn Form.level(self, question: Question) -> Level {
  @parsed(question, text => Level.of(try Metres.read(text)))
}

fn Form.gap(self, question: Question) -> Gap {
  @parsed(question, text => Gap.of(try Metres.read(text)))
}

fn Form.flow(self, question: Question) -> Flow {
  @parsed(question, text => Flow.of(try LitresPerSecond.read(text)))
}

fn Form.slope(self, question: Question, least: Percent = 0) -> Slope {
  @parsed(question, text => {
    slope = try Percent.read(text)
    if slope < least { none } else { Slope.of(slope) }
  })
}

fn Form.diameter(self) -> Diameter { @parsed(:diameter, text => Diameter.of(try text.to_int())) }

fn Form.point(self, east: Question, north: Question) -> Point {
  Point {
    east: @parsed(east, text => Coordinate.of(try text.to_int())),
    north: @parsed(north, text => Coordinate.of(try text.to_int())),
  }
}

fn Form.route(self) -> Segment {
  Segment { from: @point(:east, :north), to: @point(:to_east, :to_north) }
}
