// What a store knows about one category.
import bytes { Bytes }

pub type Category { pub readonly seen: Size = 0 }

pub Category is Bytes

pub fn Category.new() -> Category { Category {} }

pub fn Category.count_arrival(edit self) {
  claim @seen == old @seen + 1

  @seen += 1
}
