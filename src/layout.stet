// One capture of the interface, as a flat list in which each element comes after its parent.
import printf
import ./geometry { Rect }
import ./layout_file { Bounds, Entry, Kind, LayoutFile }

// The screen is the first element, and is its own parent.
pub const screen_index = 0

// What the file gives for an element. Its role takes both captures, and is in roles.stet.
pub type Form =
  | box         // It has a rectangle of its own.
  | wrapper     // It has none, and shares its parent's.
  | click_area  // It's where its parent responds to the mouse.

pub data Element {
  parent: Size,
  form: Form,
  bounds: Bounds,         // Its rectangle as the file gives it, with any fractions.
  rect: Rect,             // The same, in whole pixels.
  zeros: Bounds? = none,  // The four zeros that the file gives, if they may stand for no rectangle.
  is_shown: Bool = true,  // Neither it nor an ancestor is hidden.
  name: Text = "",
  art: Text = "",
  kind: Kind? = none,
  position: Size = 0,         // Its index in its parent's list in the file.
  children: List<Size> = [],  // These don't include the click area.
  click_area: Size? = none,
}

pub type Layout { pub readonly elements: List<Element> }
  claim @elements.size > 0 and @elements[screen_index].parent == screen_index
  claim every index in 1..@elements.size { @elements[index].parent < index }
  claim every element in @elements { element.rect == layout_file.rounded(element.bounds) }
  claim every element in @elements {
    element.zeros is none or identical(element.zeros, element.as_written())
  }

spec fn Element.as_written(self) -> Bounds? {
  if @form is :wrapper { @zeros } else { @bounds }
}

// It has the file's screen, and then each of the file's rectangles, in order.
pub spec fn Layout.is_read_from(self, file: LayoutFile) -> Bool {
  @elements[0].rect == Rect(0, 0, file.width, file.height)
    and identical(
      @elements.map(element => element.as_written()),
      [none] + layout_file.all_bounds(file.elements),
    )
}

// The two would be read from the same file.
spec fn Layout.is_written_like(self, other: Layout) -> Bool {
  @elements[0].rect == other.elements[0].rect
    and identical(
      @elements.map(element => element.as_written()),
      other.elements.map(element => element.as_written()),
    )
}

// Its parent, name, artwork, whether it's shown and all the rest are as they were. Only a wrapper,
// or what has four zeros, may have become a wrapper with another rectangle.
spec fn Element.is_kept_from(self, before: Element) -> Bool {
  identical(self, before)
    or ((before.form is :wrapper or before.zeros is not none)
      and identical(self, Element { ..before, form: :wrapper, bounds: @bounds, rect: @rect }))
}

// It's the same layout, except that four zeros may have been taken for a wrapper.
pub spec fn Layout.is_kept_from(self, before: Layout) -> Bool {
  @is_written_like(before)
    and @elements.size == before.elements.size
    and every index in 0..@elements.size { @elements[index].is_kept_from(before.elements[index]) }
}

// The element at `inner` is the one at `outer`, or is somewhere inside it.
pub spec fn Layout.is_within(self, inner: Int, outer: Int) -> Bool {
  decreases inner

  inner == outer or (0 < inner < @elements.size and @is_within(@elements[inner].parent, outer))
}

pub proof fn within_twice(layout: Layout, inner: Int, middle: Int, outer: Int) {
  decreases inner
  claim if layout.is_within(inner, middle) and layout.is_within(middle, outer) {
    layout.is_within(inner, outer)
  }

  if 0 < inner < layout.elements.size {
    within_twice(layout, layout.elements[inner].parent, middle, outer)
  }
}

pub fn Layout.new(file: LayoutFile) -> Layout {
  claim result.is_read_from(file)

  bounds: Bounds = [0.0, 0.0, F64(file.width), F64(file.height)]
  rect = layout_file.rounded(bounds)
  var layout = Layout { elements: [Element { parent: screen_index, form: :wrapper, bounds, rect }] }
  layout.add_all(file.elements, screen_index)
  layout
}

pub fn Layout.screen(self) -> Rect { @elements[screen_index].rect }

pub fn Layout.rects(self) -> List<Rect> { @elements.map(element => element.rect) }

spec fn Layout.has_grown(self, before: Layout, added: [Bounds?]) -> Bool {
  @elements[0].rect == before.elements[0].rect
    and identical(
      @elements.map(element => element.as_written()),
      before.elements.map(element => element.as_written()) + added,
    )
}

fn Layout.add_all(edit self, entries: [Entry], parent: Size) {
  claim @has_grown(old self, layout_file.all_bounds(entries))

  for at, entry in entries {
    invariant @has_grown(old self, layout_file.all_bounds(entries[..at]))

    @add(entry, parent)
  }
}

fn Layout.add(edit self, entry: Entry, parent: Size) {
  claim @has_grown(old self, layout_file.bounds_of(entry))

  index = @elements.size
  bounds = entry.rect else @elements[parent].bounds
  rect = layout_file.rounded(bounds)
  is_shown = @elements[parent].is_shown and entry.visible != false
  @elements.push(Element {
    parent,
    form: if entry.rect is none { :wrapper } else { :box },
    bounds,
    rect,
    zeros: if entry.may_be_wrapper() { entry.rect } else { none },
    is_shown,
    name: entry.name else "",
    art: entry.art else "",
    kind: entry.kind,
    position: @elements[parent].children.size,
  })

  @elements[parent].children.push(index)

  if entry.click is some(click) {
    @elements[index].click_area = @elements.size
    @elements.push(Element {
      parent: index,
      form: :click_area,
      bounds: click,
      rect: layout_file.rounded(click),
      is_shown,
    })
  }

  if entry.children is some(children) { @add_all(children, index) }
}

// The elements with four zeros, which may turn out to be wrappers.
pub fn Layout.zeroed(self) -> Set<Size> {
  var zeroed = Set<Size>()
  for index, element in @elements {
    if element.zeros is not none { zeroed.add(index) }
  }

  zeroed
}

// The layout as it would be if those of `wrappers` that have four zeros had no rectangle.
pub fn Layout.with_wrappers(self, wrappers: Set<Size>) -> Layout {
  claim result.is_kept_from(self)

  var elements = copy @elements
  for index in 1..elements.size {
    element = @elements[index]
    if element.form is :wrapper or (element.zeros is not none and wrappers.has(index)) {
      bounds = elements[element.parent].bounds
      elements[index] = Element {
        ..element,
        form: :wrapper,
        bounds,
        rect: layout_file.rounded(bounds),
      }
    }
  }

  Layout { elements }
}

// The element's ancestors below the screen, outermost first, and then the element itself.
pub fn Layout.lineage(self, index: Size) -> List<Size> {
  var lineage = List<Size>(), at = index
  while at != screen_index {
    lineage.push(at)
    at = @elements[at].parent
  }

  lineage.reversed()
}

// The innermost element that is, or contains, both of these.
pub fn Layout.common_ancestor(self, first: Size, second: Size) -> Size {
  claim @is_within(first, result) and @is_within(second, result)

  var a = first, b = second
  while a != b {
    invariant @is_within(first, a) and @is_within(second, b)

    proof within_twice(self, first, a, @elements.get(a)?.parent else 0)
    proof within_twice(self, second, b, @elements.get(b)?.parent else 0)

    if a > b { a = @elements[a].parent } else { b = @elements[b].parent }
  }

  a
}

fn Element.label(self) -> Text {
  if @form is :click_area { return "(click area)" }
  if not @name.is_empty() { return @name }
  if @art.is_empty() { "#{@position}" } else { "#{@position}({@art})" }
}

// Names an element for the player, as in "hotbar/#3(slot.png)". It's safe to show in a terminal.
pub fn Layout.label(self, index: Size) -> Text {
  printf.replace_control_chars(@lineage(index).map(at => @elements[at].label()).join("/"))
}

// The label, split at each slash that isn't in artwork.
pub fn Layout.label_steps(self, index: Size) -> List<Text> {
  var steps = List<Text>()
  for at in @lineage(index) {
    label = printf.replace_control_chars(@elements[at].label())
    if @elements[at].name.is_empty() {
      steps.push(label)
    } else {
      for step in label.split('/') { steps.push(step) }
    }
  }

  steps
}
