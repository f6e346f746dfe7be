// The new settings as they're being typed. Halfway through a number, they may make no sense.
import ./ordering { Number, Positive, Settings, Weekday }

pub table Field  | title: Str       | hint: Str {
  reorder_level  | "Reorder level"  | "Order at or below this many units"
  target_stock   | "Target stock"   | "Order up to this many units"
  case_size      | "Case size"      | "Units in each case"
  delivery_delay | "Delivery delay" | "Days from order to shelf"
  ordering_days  | "Ordering days"  | "1 to 7 switch Monday to Sunday"
}

pub table Problem    | message: Str {
  level_above_target | "The reorder level is above the target stock."
  empty_case         | "A case has to hold at least one unit."
}

pub type Form {
  pub readonly reorder_level: Number,
  pub readonly target_stock: Number,
  pub readonly case_size: Number,
  pub readonly delivery_delay: Number,
  pub readonly ordering_days: Set<Weekday>,
  pub readonly selected: Field = :reorder_level,
  // A digit adds to the number straight after a digit or an erase, and otherwise replaces it.
  pub readonly is_typing: Bool = false,
}

// Whether these are the settings in the form, leaving aside the reorder level and the target.
pub spec fn Form.holds_all_but_pair(self, settings: Settings) -> Bool {
  settings.case_size == @case_size
    and settings.delivery_delay == @delivery_delay
    and settings.ordering_days == @ordering_days
}

pub spec fn Form.holds_all_but_level(self, settings: Settings) -> Bool {
  settings.target_stock == @target_stock and @holds_all_but_pair(settings)
}

pub spec fn Form.holds(self, settings: Settings) -> Bool {
  settings.reorder_level == @reorder_level and @holds_all_but_level(settings)
}

pub fn Form.new(settings: Settings) -> Form {
  claim result.holds(settings)

  Form {
    reorder_level: settings.reorder_level,
    target_stock: settings.target_stock,
    case_size: settings.case_size,
    delivery_delay: settings.delivery_delay,
    ordering_days: settings.ordering_days,
  }
}

pub fn Form.problem(self) -> Problem? {
  if @case_size == 0 { return :empty_case }
  if @reorder_level > @target_stock { return :level_above_target }
  none
}

pub fn Form.settings(self) -> Settings? {
  claim (result is none) == (@case_size == 0 or @reorder_level > @target_stock)
  claim if result is some(settings) { @holds(settings) }

  if @problem() is not none { return none }
  Settings {
    reorder_level: @reorder_level,
    target_stock: @target_stock,
    case_size: Positive(@case_size),
    delivery_delay: @delivery_delay,
    ordering_days: @ordering_days,
  }
}

// The ordering days are drawn as a week, such as M·W·F··.
pub fn Form.value(self, field: Field) -> Text {
  match field {
    :reorder_level => "{@reorder_level}"
    :target_stock => "{@target_stock}"
    :case_size => "{@case_size}"
    :delivery_delay => "{@delivery_delay}"
    :ordering_days =>
      Weekday.all.map(day => if @ordering_days.has(day) { day.title[..1] } else { "·" }).join("")
  }
}

pub type Digit = Int where 0 <= it <= 9

pub type Edit =
  | previous_field
  | next_field
  | digit(Digit)
  | erase
  | end_number
  | decrease
  | increase
  | set_level(Number)
  | set_pair(level: Number, target: Number)

pub fn Form.apply(edit self, change: Edit) {
  was_typing = @is_typing
  @is_typing = change is :digit(_) | :erase
  match change {
    :previous_field => @move(-1)
    :next_field => @move(1)
    :digit(digit) if @selected is :ordering_days => @switch_day(digit)
    :digit(digit) => @change_number(number => if was_typing { number * 10 + digit } else { digit })
    :erase => @change_number(number => number / 10)
    :end_number => {}
    :decrease => @change_number(number => number - 1)
    :increase => @change_number(number => number + 1)
    :set_level(level) => @reorder_level = level
    :set_pair(level, target) => (@reorder_level, @target_stock) = (level, target)
  }
}

fn Form.move(edit self, rows: Int) {
  @selected = Field.all[(Int(@selected) + rows).floor_mod(Field.all.size)]
}

fn Form.switch_day(edit self, digit: Digit) {
  day = Weekday.all.get(digit - 1) else return
  if @ordering_days.has(day) { @ordering_days.swap_remove(day) } else { @ordering_days.add(day) }
}

// A key that would take the number out of its range does nothing.
fn Form.change_number(edit self, changed: fn(Int) -> Int) {
  match @selected {
    :reorder_level => @reorder_level = Number.of(changed(@reorder_level)) else return
    :target_stock => @target_stock = Number.of(changed(@target_stock)) else return
    :case_size => @case_size = Number.of(changed(@case_size)) else return
    :delivery_delay => @delivery_delay = Number.of(changed(@delivery_delay)) else return
    :ordering_days => {}
  }
}
