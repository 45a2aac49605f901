// Numbers each set of components that an entity has had. Such a set is a layout, and has a table.

import ./tables { Component }

// The number of the layout that has no components.
pub const bare = 0

// Each layout is in order of index, so that a set has only one spelling. `neighbors` remembers the
// answers of `toggle`.
pub type Layouts {
  pub readonly all: List<List<Component>>,
  numbers: Map<List<Component>, Size>,
  neighbors: Map<(Size, Component), Size> = Map(),
}

pub fn Layouts.new() -> Layouts {
  var numbers = Map<List<Component>, Size>()
  numbers[List<Component>()] = bare
  Layouts { all: [[]], numbers }
}

// Returns the layout that differs from `from` just in whether it has the component. A layout that's
// new gets the next number.
pub fn Layouts.toggle(edit self, from: Size, component: Component) -> Size {
  if @neighbors.get((from, component)) is some(known) { return known }

  number = @number_of(toggled(@all[from], component))
  @neighbors[(from, component)] = number
  number
}

fn Layouts.number_of(edit self, take layout: List<Component>) -> Size {
  if @numbers.get(layout) is some(known) { return known }

  @numbers[layout] = @all.size
  @all.push(layout)
  @all.size - 1
}

fn toggled(layout: [Component], component: Component) -> List<Component> {
  if layout.has(component) { return layout.filter(other => other != component) }

  var grown = copy layout
  grown.insert(layout.count(other => other.index < component.index), component)
  grown
}
