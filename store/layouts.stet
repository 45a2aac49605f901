// Numbers the sets of components that have a table. Such a set is a layout.

import ./room { ListPeak }
import ./tables { Component }

// The number of the layout that has no components.
pub const bare = 0

// Each layout is in order of index, so that a set has only one spelling. `neighbors` remembers the
// answers of `toggle`, until a number changes.
pub type Layouts {
  pub readonly all: List<List<Component>>,
  numbers: Map<List<Component>, Size>,
  neighbors: Map<(Size, Component), Size> = Map(),
  peak: ListPeak = ListPeak.new(),
}
  claim @all.size > 0 and @all[bare].is_empty()
  claim every layout in @all { is_in_order(layout) }
  claim every layout, number in @numbers { number < @all.size and @all[number] == layout }
  claim every number, layout in @all { @numbers.get(layout) == number }
  claim every key, to in @neighbors {
    key.0 < @all.size and to < @all.size and differ_by(@all[key.0], @all[to], key.1)
  }

pub spec fn is_in_order(layout: [Component]) -> Bool {
  every j in 0..layout.size {
    every i in 0..j { layout[i].index < layout[j].index }
  }
}

// Whether two layouts differ in this component, and in no other.
pub spec fn differ_by(a: [Component], b: [Component], component: Component) -> Bool {
  a.has(component) != b.has(component)
    and every other: Component { other == component or a.has(other) == b.has(other) }
}

pub fn Layouts.new() -> Layouts {
  claim result.all.size == 1

  var numbers = Map<List<Component>, Size>()
  numbers[List<Component>()] = bare
  Layouts { all: [[]], numbers }
}

// Returns the layout that differs from `from` just in whether it has the component. A layout that's
// new gets the next number.
pub inline fn Layouts.toggle(edit self, from: Size, component: Component) -> Size {
  require from < @all.size
  claim result < @all.size and differ_by(@all[from], @all[result], component)
  claim @all == if result < old @all.size { old @all } else { old @all + [@all[result]] }

  if @neighbors.get((from, component)) is some(known) { return known }

  number = @number_of(toggled(@all[from], component))
  @neighbors[(from, component)] = number
  number
}

// Forgets a layout, and gives its number to the last one.
pub fn Layouts.swap_remove(edit self, number: Size) {
  proved require bare < number < @all.size
  claim @all.size == old @all.size - 1
  claim every kept in 0..@all.size {
    @all[kept] == (old @all)[if kept == number { @all.size } else { kept }]
  }

  @neighbors.clear()
  @numbers.swap_remove(@all.swap_remove(number))
  if number < @all.size { @numbers[@all[number]] = number }
  if @peak.should_shrink(@all.size) {
    @all.shrink_to_fit()
    @numbers.shrink_to_fit()
    @neighbors.shrink_to_fit()
  }
}

fn Layouts.number_of(edit self, take layout: List<Component>) -> Size {
  proved require is_in_order(layout)
  claim result < @all.size and @all[result] == old layout
  claim @all == if result < old @all.size { old @all } else { old @all + [old layout] }

  if @numbers.get(layout) is some(known) { return known }

  @numbers[layout] = @all.size
  @all.push(layout)
  @all.size - 1
}

fn toggled(layout: [Component], component: Component) -> List<Component> {
  proved require is_in_order(layout)
  claim differ_by(layout, result, component) and is_in_order(result)

  if layout.has(component) { return layout.filter(other => other != component) }

  var grown = copy layout
  grown.insert(layout.count(other => other.index < component.index), component)
  grown
}

// A set of components has only one number.
pub proof fn Layouts.are_distinct(self, a: Int, b: Int) {
  require 0 <= a < @all.size, 0 <= b < @all.size
  require every component: Component { @all[a].has(component) == @all[b].has(component) }
  claim a == b

  has_one_spelling(@all[a], @all[b])
}

proof fn has_one_spelling(a: [Component], b: [Component]) {
  require is_in_order(a), is_in_order(b)
  require every component: Component { a.has(component) == b.has(component) }
  claim a == b

  if a.size > 0 and b.size > 0 { has_one_spelling(a[..a.size - 1], b[..b.size - 1]) }
}
