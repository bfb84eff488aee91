// What's known about the order of a value's items. Each source is the code that made a set, a
// listing or the workers' order. A value that was picked by its position has an `order` mark in its
// origin instead.
import ./origin { Mark, Origin, Site }

pub type Tag =
  | unstable(source: Site)  // its items are the same in every run, but their order may not be
  | cut(source: Site)  // which items it has depends on such an order, so no sort mends it
  | keyed(source: Site)  // it's unstable, but a subscript goes by key, as a Counter's does
  | part(name: Text, source: Site)  // a column or a field of it is unstable
  | of_part  // it's a method of something inside a blob, and not of the whole
  | preallocated  // it's an array whose entries are there before they're set
  | slice  // it may be only some of a list
  | drawn(draw: Site)  // a library made it from this draw's result
  | whole  // it's the subscript `:`
  | view  // it may be a dict's keys or items
  | addressed  // it may be, or hold, an object whose hash comes from its address
  | sorted_under(key: Text)  // of a dict's lists, the one with this key has surely been sorted
  | item(loop_site: Site)  // it's surely this loop's item, or is filed under that

pub data Order { tags: List<Tag> = [] }

pub fn Order.of(take tag: Tag) -> Order { Order { tags: [tag] } }

// The order of a value that has this origin.
pub fn Order.cut_by(origin: Origin) -> Order {
  Order {
    tags: origin.marks.filter_map(mark => if mark is :order(source) {
      Tag.cut(source)
    } else {
      none
    }),
  }
}

pub fn Tag.source(self) -> Site? {
  match self {
    :unstable(source) | :cut(source) | :keyed(source) | :part(_, source) => source
    :of_part
      | :preallocated
      | :slice
      | :drawn(_)
      | :whole
      | :view
      | :addressed
      | :sorted_under(_)
      | :item(_) => none
  }
}

// Whether a tag holds only if it does on every path.
fn Tag.is_sure(self) -> Bool { self is :item(_) | :sorted_under(_) }

pub fn Order.has(self, tag: Tag) -> Bool { @tags.has(tag) }

// What's passed on to anything that's built from the items in order.
pub fn Order.faults(self) -> Order {
  var faults = Order {}
  for tag in @tags {
    source = tag.source() else continue
    faults.tags.push_unique(if tag is :cut(_) { tag } else { :unstable(source) })
  }

  faults
}

// The faults that matter to a subscript.
pub fn Order.listed(self) -> Order {
  Order { tags: @tags.filter(tag => tag is not :keyed(_)) }.faults()
}

// What unknown data notes of a value in this order that's stored in it.
pub fn Order.held_as(self, name: Str) -> Order {
  Order { tags: @tags.map(tag => if tag is :unstable(source) { :part(name, source) } else { tag }) }
}

pub fn Order.without_part(self, name: Str) -> Order {
  Order { tags: @tags.filter(tag => not (tag is :part(own, _) and own == name)) }
}

// The order of a column or a field.
pub fn Order.under(self, name: Str) -> Order {
  Order { tags: @tags.filter(tag => not (tag is :part(own, _) and own != name)) }.listed()
}

// The order of a dict that's filled in this one.
pub fn Order.keyed(self) -> Order {
  Order { tags: @tags.map(tag => if tag is :unstable(source) { :keyed(source) } else { tag }) }
}

pub fn Order.is_stable(self) -> Bool { @source() is none }
pub fn Order.source(self) -> Site? { @tags.filter_map(tag => tag.source()).first() }

pub fn Order.covers(self, other: Order) -> Bool {
  other.tags.all(tag => tag.is_sure() or @has(tag))
}

pub fn Order.add(edit self, other: Order) {
  claim every tag in (old @tags) { @tags.has(tag) }
  claim every tag in other.tags { @tags.has(tag) }

  for tag in other.tags { @tags.push_unique(tag) }
}

pub fn Order.items(self) -> Order { Order { tags: @tags.filter(tag => tag is :item(_)) } }

pub fn Order.unsure(self) -> Order { Order { tags: @tags.filter(tag => not tag.is_sure()) } }

// Makes this the order of a value that may be either of two.
pub fn Order.join(edit self, other: Order) {
  @tags.retain(tag => not tag.is_sure() or other.has(tag))
  @add(other.unsure())
}

pub fn Order.minus(self, other: Order) -> Order {
  Order { tags: @tags.filter(tag => not other.has(tag)) }
}

pub fn Order.plus(take self, other: Order) -> Order {
  var sum = self
  sum.add(other)
  sum
}

// What's left once the items have been sorted, whole and with no key.
pub fn Order.sorted(self) -> Order {
  // A sort never mends a cut, and leaves nothing else to blame.
  claim every tag in @tags { result.tags.has(tag) == (tag is :cut(_)) }
  claim every tag in result.tags { @tags.has(tag) }

  Order { tags: @tags.filter(tag => tag is :cut(_)) }
}

// The order of some of the items, which were taken by position.
pub fn Order.cut(self) -> Order { Order.cut_by(@by_position()) }

// What an item depends on if it's taken by position.
pub fn Order.by_position(self) -> Origin {
  Origin { marks: Set.of(@tags.filter_map(tag => tag.source())).map(source => Mark.order(source)) }
}

// What even the least of the items depends on.
pub fn Order.contents(self) -> Origin { @sorted().by_position() }
