// The rules count things by the size of a list, which is only right if nothing is in it twice.
pub spec fn is_each_once<T: Equal>(items: [T]) -> Bool {
  every later in 0..items.size {
    every earlier in 0..later { items[earlier] != items[later] }
  }
}
